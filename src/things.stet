// The objects that a house may hold, and their pictures.
import markup

// Listed from the grandest to the humblest, so that a puzzle's values are believable.
pub table Thing | title: Str {
  piano         | "Piano"
  clock         | "Tall clock"
  painting      | "Painting"
  ring          | "Ring"
  sofa          | "Sofa"
  telescope     | "Telescope"
  bicycle       | "Bicycle"
  guitar        | "Guitar"
  rug           | "Rug"
  camera        | "Camera"
  radio         | "Radio"
  globe         | "Globe"
  lamp          | "Lamp"
  vase          | "Vase"
  books         | "Books"
  teapot        | "Teapot"
  teddy         | "Teddy bear"
  plant         | "Plant"
}

// Draws the object in a square with this corner and side.
pub fn Thing.picture(self, x: Int, y: Int, side: Int) -> Html {
  """
    <svg x="{x}" y="{y}" width="{side}" height="{side}" viewBox="0 0 64 64" fill="none"
      stroke="#3b3340" stroke-width="1.6" stroke-linecap="round" stroke-linejoin="round">
    {@shapes()}
    </svg>
    """
}

fn Thing.shapes(self) -> Html {
  match self {
    :piano => """
      <path d="M9 41v17h5v-17M50 41v17h5v-17M8 12h48v20h-48zM6 8h52v4h-52z" fill="#8a5a3c"/>
      <path d="M14 42h36v12h-36z" fill="#6b4430"/>
      <path d="M5 31h54v11h-54zM23 16h18v11h-18z" fill="#fffdf5"/>
      <path d="M32 16v11M26 20h3M26 23h3M35 20h3M35 23h3M28 54v3M36 54v3" stroke-width="1"/>
      <path d="M12 32v5M18 32v5M28 32v5M34 32v5M40 32v5M50 32v5" stroke-width="3" stroke-linecap="butt"/>
      """
    :clock => """
      <path d="M23 25h18v28h-18zM20 53h24v8h-24zM20 26v-15q12-15 24 0v15z" fill="#b07a4a"/>
      <circle cx="32" cy="16" r="7.5" fill="#fffdf5"/>
      <path d="M27 30h10v19h-10z" fill="#f6e7c8"/>
      <path d="M32 11v5l3 2M32 30v11"/><circle cx="32" cy="43" r="3" fill="#efc14e"/>
      """
    :painting => """
      <path d="M22 14l10-9 10 9"/><path d="M5 14h54v42h-54z" fill="#efc14e"/>
      <path d="M11 20h42v30h-42z" fill="#cde8f6"/>
      <path d="M11 50v-6l12-14 10 12 7-7 13 11v4z" fill="#7fb685"/>
      <circle cx="44" cy="27" r="3.5" fill="#ffe9a0"/>
      """
    :ring => """
      <circle cx="32" cy="41" r="18" fill="#efc14e"/><circle cx="32" cy="41" r="13" fill="#fff"/>
      <path d="M25 6h14l6 7-13 14-13-14z" fill="#cde8f6"/>
      <path d="M19 13h26M29 6l-3 7 6 14 6-14-3-7M50 7l4-3M51 14h5M14 7l-4-3M13 14h-5" stroke-width="1.2"/>
      """
    :sofa => """
      <path d="M11 49v5M53 49v5" stroke-width="3"/>
      <rect x="9" y="15" width="46" height="26" rx="7" fill="#c9686b"/>
      <path d="M11 36h42v13h-42z" fill="#e0908e"/><path d="M32 16v27M11 43h42"/>
      <rect x="3" y="28" width="10" height="21" rx="4" fill="#c9686b"/>
      <rect x="51" y="28" width="10" height="21" rx="4" fill="#c9686b"/>
      """
    :telescope => """
      <path d="M32 31l-13 29M32 31l13 29M32 31v26" stroke-width="2.4"/>
      <g transform="rotate(-25 32 24)"><path d="M4 21h10v6h-10z" fill="#8a5a3c"/>
      <path d="M14 19h34v10h-34z" fill="#efc14e"/><path d="M46 16.5h12v15h-12z" fill="#8a5a3c"/></g>
      <circle cx="32" cy="31" r="3" fill="#b9c0c9"/>
      """
    :bicycle => """
      <circle cx="14" cy="42" r="11" fill="#eef1f4" stroke-width="2.4"/>
      <circle cx="50" cy="42" r="11" fill="#eef1f4" stroke-width="2.4"/>
      <path d="M14 42l10-17h21l-15 17zM22 20l8 22M50 42l-7-25" stroke="#cf4f4f" stroke-width="2.6"/>
      <path d="M18 19h9M38 16h8q4 1 2 5" stroke-width="2.8"/><circle cx="30" cy="42" r="2.5" fill="#b9c0c9"/>
      """
    :guitar => """
      <g transform="rotate(38 32 32)">
      <path d="M32 25c-10 0-12 8-8 15-10 9-7 24 8 24s18-15 8-24c4-7 2-15-8-15z" fill="#e3a857"/>
      <path d="M29.5 5h5v31h-5zM28 -3h8v9h-8z" fill="#8a5a3c"/>
      <circle cx="32" cy="42" r="4.5" fill="#5a3a28"/><path d="M27 54h10" stroke-width="3"/>
      <path d="M32 3v50" stroke="#fffdf5" stroke-width=".8"/></g>
      """
    :rug => """
      <path d="M3 18h58M3 23.6h58M3 29.2h58M3 34.8h58M3 40.4h58M3 46h58"/>
      <path d="M8 14h48v36h-48z" fill="#b5524f"/><path d="M13 19h38v26h-38z" fill="#f6e7c8"/>
      <path d="M17 32l15-10 15 10-15 10z" fill="#5f93b8"/><path d="M26 32l6-4 6 4-6 4z" fill="#efc14e"/>
      """
    :camera => """
      <path d="M22 20l4-8h12l4 8zM10 15h7v5h-7z" fill="#b9c0c9"/>
      <rect x="5" y="19" width="54" height="34" rx="5" fill="#b9c0c9"/>
      <path d="M5 28h54v18h-54z" fill="#6b6875"/><circle cx="32" cy="36" r="13" fill="#eef1f4"/>
      <circle cx="32" cy="36" r="8" fill="#5f93b8"/><path d="M49 23.5h5"/>
      <path d="M28 35q0-3 3-3" stroke="#fff"/>
      """
    :radio => """
      <path d="M16 21l26-14"/><circle cx="43" cy="6.5" r="2" fill="#b9c0c9"/>
      <rect x="5" y="21" width="54" height="34" rx="6" fill="#74b3a8"/>
      <circle cx="22" cy="38" r="11" fill="#f6e7c8"/><path d="M39 27h14v8h-14z" fill="#fffdf5"/>
      <path d="M16 33h12M14 38h16M16 43h12M44 29v6M13 55v3M51 55v3"/>
      <circle cx="46" cy="45" r="4.5" fill="#efc14e"/>
      """
    :globe => """
      <path d="M44 7a23 23 0 0 1-25 38.5M32 49v7" stroke-width="2.4"/>
      <path d="M20 60q12-10 24 0z" fill="#8a5a3c"/><circle cx="31" cy="26" r="18" fill="#9fd0ec"/>
      <path d="M19 15l9-2 2 6-5 4 5 6-3 10-5-5v-7l-6-5zM36 15l6-1 5 8-3 3v8l-5 3-2-9-3-4z" fill="#7fb685" stroke-width="1"/>
      """
    :lamp => """
      <path d="M32 28v8M42 28v8"/><circle cx="42" cy="37" r="1.3"/>
      <path d="M28 34h8q12 14 2 22h-12q-10-8 2-22z" fill="#74b3a8"/>
      <path d="M22 56h20v4h-20z" fill="#8a5a3c"/><path d="M22 5h20l9 23h-38z" fill="#ffe9a0"/>
      """
    :vase => """
      <path d="M23 5h18q-7 10-1 16c15 10 10 26 0 38h-16c-10-12-15-28 0-38q6-6-1-16z" fill="#eef4fb"/>
      <path d="M19 30h26M22 50h20M19 42l4.3-6 4.4 8 4.3-8 4.3 8 4.4-8 4.3 6M28 14h8" stroke="#3f6fae" stroke-width="2"/>
      """
    :books => """
      <path d="M7 14h12v42h-12z" fill="#c9686b"/><path d="M19 8h11v48h-11z" fill="#5f93b8"/>
      <path d="M30 18h9v38h-9z" fill="#efc14e"/><path d="M39 17l10-2.5 10 39-10 2.5z" fill="#7fb685"/>
      <path d="M7 21h12M7 49h12M19 15h11M19 19h11M19 49h11M34.5 26v20M41 24l9.5-2.4M47.5 49l9.5-2.4M3 56h58"/>
      """
    :teapot => """
      <path d="M48 28c16-6 16 19-1 19" stroke-width="3"/>
      <path d="M18 36c-6 0-5-10-9-12h-6c6 6 1 21 15 23z" fill="#e8a9b8"/>
      <path d="M23 23c-12 8-11 24 1 31h18c12-7 13-23 1-31zM23 23q10-11 20 0z" fill="#e8a9b8"/>
      <circle cx="33" cy="14.5" r="2.8" fill="#fffdf5"/><circle cx="33" cy="39" r="6" fill="#fffdf5"/>
      <circle cx="33" cy="39" r="2" fill="#efc14e"/>
      """
    :teddy => """
      <g fill="#cf9a62"><circle cx="21" cy="10" r="5.5"/><circle cx="43" cy="10" r="5.5"/>
      <circle cx="18" cy="38" r="5.5"/><circle cx="46" cy="38" r="5.5"/>
      <ellipse cx="32" cy="44" rx="13" ry="14"/><circle cx="32" cy="20" r="13"/>
      <circle cx="20" cy="54" r="6.5"/><circle cx="44" cy="54" r="6.5"/></g>
      <ellipse cx="32" cy="25" rx="5.5" ry="4.5" fill="#f6e7c8"/>
      <path d="M27 17v.5M37 17v.5M31.5 24h1" stroke-width="2.8"/>
      <path d="M25 32v7l14-7v7z" fill="#cf4f4f"/>
      """
    :plant => """
      <path d="M32 40q-24-2-23-22 20 2 23 22q24-2 23-22-20 2-23 22q-15-18 0-36 15 18 0 36z" fill="#7fb685"/>
      <path d="M32 40v-24M32 40l-15-14M32 40l15-14" stroke-width="1"/>
      <path d="M21 45h22l-3 15h-16zM19 39h26v6h-26z" fill="#d4825a"/>
      """
  }
}
