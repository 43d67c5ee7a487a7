// Finds the divisions that are free of envy, by dealing the objects out one at a time and backing
// up as soon as somebody is sure to end up envious.
import ./fairness { Points, Values, is_envy_free, worth }

// How a deal that's under way looks to one sibling.
type Outlook { piles: List<Int>, undealt: Int }

// The first objects have been dealt to `owners`.
type Deal { owners: List<Int>, outlooks: List<Outlook> }

spec fn Outlook.is_right(self, points: [Points], owners: [Int], siblings: Int) -> Bool {
  owners.size <= points.size
    and @undealt == points[owners.size..].sum()
    and @piles.size == siblings
    and every owner in 0..siblings { @piles[owner] == worth(points, owners, owner) }
}

// Whether the running totals agree with what has been dealt.
spec fn Deal.is_right(self, values: Values) -> Bool {
  @owners.size <= values.objects()
    and @outlooks.size == values.siblings()
    and every owner in @owners { 0 <= owner < values.siblings() }
    and every judge in 0..values.siblings() {
      @outlooks[judge].is_right(values.points[judge], @owners, values.siblings())
    }
}

// Whether `owners` gives the first objects to the same siblings as `dealt`.
spec fn continues(owners: [Int], dealt: [Int]) -> Bool {
  dealt.size <= owners.size and every object in 0..dealt.size { owners[object] == dealt[object] }
}

pub spec fn has_no_repeats(divisions: [List<Int>]) -> Bool {
  every later in 0..divisions.size {
    every earlier in 0..later { divisions[earlier] != divisions[later] }
  }
}

// Returns the envy-free divisions, but stops looking once it has `limit` of them.
pub fn envy_free_divisions(values: Values, limit: Size) -> List<List<Int>> {
  claim every owners in result { is_envy_free(values, owners) }
  claim has_no_repeats(result)
  claim if result.size < limit {
    every owners: List<Int> {
      if is_envy_free(values, owners) { result.has(owners) }
    }
  }

  var deal = Deal.new(values), found = List<List<Int>>()
  deal.finish_every_way(values, limit, edit found)
  found
}

fn Deal.new(values: Values) -> Deal {
  claim result.is_right(values) and result.owners.is_empty()

  outlooks = values.points.map(points => Outlook {
    piles: List.filled(values.siblings(), 0),
    undealt: points.sum(),
  })

  Deal { owners: [], outlooks }
}

// Adds the envy-free ways to finish this deal to `found`, and leaves the deal as it was.
fn Deal.finish_every_way(edit self, values: Values, limit: Size, edit found: List<List<Int>>) {
  proved require @is_right(values)
  proved require every owners in found { is_envy_free(values, owners) }
  proved require has_no_repeats(found), every owners in found { not continues(owners, @owners) }
  claim @is_right(values) and @owners == old @owners
  claim has_no_repeats(found)
  claim every owners in found { (old found).has(owners) or continues(owners, @owners) }
  claim every owners in found { is_envy_free(values, owners) }
  claim found.size >= (old found).size and every owners in old found { found.has(owners) }
  claim if found.size < limit {
    every owners: List<Int> {
      if is_envy_free(values, owners) and continues(owners, @owners) { found.has(owners) }
    }
  }

  if found.size >= limit { return }
  if @is_hopeless() {
    prove every owners: List<Int> {
      if continues(owners, @owners) { not is_envy_free(values, owners) }
    } by {
      hopeless_deals_end_in_envy(self, values, owners)
    }

    return
  }

  if @owners.size == values.objects() {
    found.push(@owners)
    return
  }

  for owner in 0..values.siblings() {
    // Nothing that's been found gives the next object to this sibling or a later one.
    invariant every owners in found {
      if continues(owners, @owners) { owners[@owners.size] < owner }
    }

    // Every solution that gives the next object to an earlier sibling has been found.
    invariant if found.size < limit {
      every owners: List<Int> {
        if is_envy_free(values, owners)
            and continues(owners, @owners)
            and owners[@owners.size] < owner {
          found.has(owners)
        }
      }
    }

    @give(values, owner)
    @finish_every_way(values, limit, edit found)
    @take_back(values, owner)
  }
}

// Whether somebody would be envious even if they got all that's left.
fn Deal.is_hopeless(self) -> Bool {
  for judge, outlook in @outlooks {
    at_best = outlook.piles[judge] + outlook.undealt
    if outlook.piles.any(pile => pile > at_best) { return true }
  }

  false
}

fn Deal.give(edit self, values: Values, owner: Int) {
  proved require @is_right(values), @owners.size < values.objects(), 0 <= owner < values.siblings()
  claim @is_right(values) and @owners == old @owners + [owner]

  for judge in 0..values.siblings() {
    points = values.points[judge][@owners.size]
    @outlooks[judge].piles[owner] += points
    @outlooks[judge].undealt -= points
  }

  @owners.push(owner)
}

fn Deal.take_back(edit self, values: Values, owner: Int) {
  proved require @is_right(values), @owners.last() == owner
  claim @is_right(values) and @owners + [owner] == old @owners

  @owners.truncate(@owners.size - 1)
  for judge in 0..values.siblings() {
    points = values.points[judge][@owners.size]
    @outlooks[judge].piles[owner] -= points
    @outlooks[judge].undealt += points
  }
}

// Dealing on can't shrink a pile, or add more to it than was left.
proof fn piles_grow_by_what_is_left(points: [Points], dealt: [Int], owners: [Int], owner: Int) {
  require continues(owners, dealt), owners.size <= points.size
  claim 0
    <= worth(points, owners, owner) - worth(points, dealt, owner)
    <= points[dealt.size..owners.size].sum()

  if owners.size > dealt.size {
    piles_grow_by_what_is_left(points, dealt, owners[..owners.size - 1], owner)
  }
}

proof fn hopeless_deals_end_in_envy(deal: Deal, values: Values, owners: [Int]) {
  require deal.is_right(values), deal.is_hopeless()
  claim if continues(owners, deal.owners) { not is_envy_free(values, owners) }

  if continues(owners, deal.owners) and owners.size == values.objects() {
    prove every judge in 0..values.siblings() {
      every owner in 0..values.siblings() {
        0
          <= worth(values.points[judge], owners, owner) - deal.outlooks[judge].piles[owner]
          <= deal.outlooks[judge].undealt
      }
    } by {
      piles_grow_by_what_is_left(values.points[judge], deal.owners, owners, owner)
    }
  }
}
