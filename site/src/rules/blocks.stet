// The blocks that the secretary arranges, and the places that she says feed each one.
import json { Json }
import ./entrants { max_entrants }
import ./words { Language, Word }

pub type Rank = Int where 1 <= it <= max_entrants, "Give a place from 1 to 256."

// A pool's cross table has to fit on one sheet.
pub type PoolSize = Int where 3 <= it <= 12

pub type Source = entrants | block(id: Int)

// The places from `first` to `last` in a source, or to the end if there's no `last`. In a block of
// pools, that's those places in every pool.
pub data Feed { source: Source, first: Rank = 1, last: Rank? = none }

pub type Kind = pools(largest: PoolSize) | knockout(wants_bronze: Bool) | podium

// Those who come by an earlier feed are seeded higher.
pub data Block {
  key id: Int,
  name: Text,
  kind: Kind,
  feeds: List<Feed>,
  is_saved_for_last: Bool = false,
}

pub Source is Json
pub Feed is Json
pub Kind is Json
pub Block is Json

pub type Blocks = List<Block> where is_connected(it)

// Each block has an id of its own, and is fed only from above.
pub fn is_connected(blocks: [Block]) -> Bool {
  var above: List<Source> = [:entrants]
  for block in blocks {
    if above.has(:block(block.id)) or block.feeds.any(feed => not above.has(feed.source)) {
      return false
    }

    above.push(:block(block.id))
  }

  true
}

pub fn Kind.word(self) -> Word {
  match self {
    :pools(_) => :pools
    :knockout(_) => :knockout
    :podium => :podium
  }
}

// A block whose name has been rubbed out goes by its kind.
pub fn Block.title(self, language: Language) -> Text {
  if @name.is_blank() { language.say(@kind.word()) } else { @name.trim() }
}

pub fn Feed.covers(self, source: Source, rank: Int) -> Bool {
  @source == source and @first <= rank and rank <= (@last else rank)
}

// Colors go by id, so a new block gets the next one up. A plan that was edited by hand may have
// none left there, and then it gets the first that's free.
pub fn unused_id(blocks: [Block]) -> Int {
  claim never panics
  claim every block in blocks { block.id != result }

  ids = blocks.map(it => it.id).sorted()
  if (ids.last() else 0).checked_add(1) is some(next) { return next }

  var free = 1
  for at, id in ids {
    invariant free <= at + 1 and every earlier in ids[..at] { earlier != free }

    if id == free { free += 1 }
  }

  free
}

// Such as "Podium 2", if there's a "Podium" already.
pub fn unused_name(blocks: [Block], wanted: Str) -> Text {
  var name: Text = wanted, number = 1
  while blocks.any(it => it.name == name) {
    number += 1
    name = "{wanted} {number}"
  }

  name
}

// Where a new block goes. Podiums stay at the end, so that they can be fed from it.
pub fn position_for(blocks: [Block], kind: Kind) -> Size {
  if kind is :podium { return blocks.size }
  (blocks.find_last_where(it => it.kind is not :podium) else -1) + 1
}

// Whatever the block fed loses that feed too.
pub fn without(blocks: [Block], id: Int) -> List<Block> {
  var rest = blocks.filter(it => it.id != id)
  for edit block in rest { block.feeds.retain(feed => feed.source != :block(id)) }
  rest
}
