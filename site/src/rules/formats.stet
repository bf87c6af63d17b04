// Ready-made arrangements of blocks, to start from.
import ./blocks { Block, Feed, Kind, Rank }
import ./words { Language, Word }

pub table Format | label: Str                      | detail: Str {
  two_cups       | "Pools and two cups"            | "The top two go to the main cup, and the rest to a consolation cup"
  one_cup        | "Pools and a knockout"          | "The top two in each pool go on"
  knockout       | "Straight knockout"             | "One loss and you're out"
  second_chance  | "Knockout with a second chance" | "Those who miss the semifinals get a cup of their own"
  league         | "Everyone meets everyone"       | "One pool, for up to 12 dogs"
  final_pool     | "Pools and a final pool"        | "The pools' winners all meet each other"
}

pub fn Format.blocks(self, language: Language) -> List<Block> {
  everyone = Feed { source: :entrants }
  steps: List<(Word, Kind, Feed)> = match self {
    :two_cups => [
      (:pools, :pools(4), everyone),
      (:main_cup, :knockout(true), top(2, 1)),
      (:consolation_cup, :knockout(false), Feed { source: :block(1), first: 3 }),
      (:podium, :podium, top(3, 2)),
    ]
    :one_cup => [
      (:pools, :pools(4), everyone),
      (:knockout, :knockout(true), top(2, 1)),
      (:podium, :podium, top(3, 2)),
    ]
    :knockout => [(:knockout, :knockout(true), everyone), (:podium, :podium, top(3, 1))]
    :second_chance => [
      (:knockout, :knockout(true), everyone),
      (:second_chance, :knockout(false), Feed { source: :block(1), first: 5 }),
      (:podium, :podium, top(3, 1)),
    ]
    :league => [(:pools, :pools(12), everyone), (:podium, :podium, top(3, 1))]
    :final_pool => [
      (:pools, :pools(4), everyone),
      (:final_pool, :pools(12), top(1, 1)),
      (:podium, :podium, top(3, 2)),
    ]
  }

  List.filled_by(steps.size, at => {
    (name, kind, feed) = steps[at]
    Block { id: at + 1, name: language.say(name), kind, feeds: [feed] }
  })
}

fn top(places: Rank, block_id: Int) -> Feed { Feed { source: :block(block_id), last: places } }
