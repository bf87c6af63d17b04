// Generated plans, for the tests that have to hold of any day. Small numbers make the feeds
// overlap.
import random
import ./blocks { Block, Feed, Kind, Rank }

pub type Few = Int where 1 <= it <= 5
pub type Field = Int where 0 <= it <= 40
pub data Wish { back: Few, first: Few, last: Few? }
pub data Sketch { kind: Kind, wish: Wish, second_wish: Wish?, is_saved_for_last: Bool = false }

pub fn blocks_from(sketches: [Sketch]) -> List<Block> {
  List.filled_by(min(sketches.size, 6), id => {
    feeds = [some(sketches[id].wish), sketches[id].second_wish]
      .filter_map(it => it)
      .map(wish => Feed {
        source: if wish.back > id { :entrants } else { :block(id - wish.back) },
        first: wish.first,
        last: wish.last.map(more => Rank(wish.first + more - 1)),
      })

    Block {
      id,
      name: "B{id}",
      kind: sketches[id].kind,
      feeds,
      is_saved_for_last: sketches[id].is_saved_for_last,
    }
  })
}

// Five blocks and a podium, each with two feeds from just above it.
pub fn tangled_blocks(seed: Size) -> List<Block> {
  var rng = random.new(u64(seed)), sketched = List<Sketch>()
  for at in 0..6 {
    kinds = [Kind.pools(3 + rng.below(10)), :pools(3), :knockout(true), :knockout(false)]
    sketched.push(Sketch {
      kind: if at == 5 { :podium } else { kinds[rng.below(kinds.size)] },
      wish: Wish { back: 1 + rng.below(3), first: 1, last: 1 + rng.below(2) },
      second_wish: Wish { back: 1 + rng.below(2), first: 1 + rng.below(4), last: none },
    })
  }

  blocks_from(sketched)
}
