// Finds the divisions that are free of envy, by dealing the objects out one at a time and backing
// up as soon as somebody is sure to end up envious.
import ./fairness { Points, Values, is_envy_free, worth }

// How a deal that's under way looks to one sibling.
type Outlook { piles: List<Int>, undealt: Int }

// The first objects have been dealt to `owners`.
type Deal { owners: List<Int>, outlooks: List<Outlook> }

// Returns the envy-free divisions, but stops looking once it has `limit` of them.
pub fn envy_free_divisions(values: Values, limit: Size) -> List<List<Int>> {
  var deal = Deal.new(values), found = List<List<Int>>()
  deal.finish_every_way(values, limit, edit found)
  found
}

fn Deal.new(values: Values) -> Deal {
  outlooks = values.points.map(points => Outlook {
    piles: List.filled(values.siblings(), 0),
    undealt: points.sum(),
  })

  Deal { owners: [], outlooks }
}

fn Deal.finish_every_way(edit self, values: Values, limit: Size, edit found: List<List<Int>>) {
  if found.size >= limit or @is_hopeless() { return }
  if @owners.size == values.objects() {
    found.push(@owners)
    return
  }

  for owner in 0..values.siblings() {
    @give(values, owner)
    @finish_every_way(values, limit, edit found)
    @take_back(values, owner)
  }
}

// Whether somebody would be envious even if they got all that's left.
fn Deal.is_hopeless(self) -> Bool {
  for judge, outlook in @outlooks {
    at_best = outlook.piles[judge] + outlook.undealt
    if outlook.piles.any(pile => pile > at_best) { return true }
  }

  false
}

fn Deal.give(edit self, values: Values, owner: Int) {
  for judge in 0..values.siblings() {
    points = values.points[judge][@owners.size]
    @outlooks[judge].piles[owner] += points
    @outlooks[judge].undealt -= points
  }

  @owners.push(owner)
}

fn Deal.take_back(edit self, values: Values, owner: Int) {
  @owners.truncate(@owners.size - 1)
  for judge in 0..values.siblings() {
    points = values.points[judge][@owners.size]
    @outlooks[judge].piles[owner] -= points
    @outlooks[judge].undealt += points
  }
}
