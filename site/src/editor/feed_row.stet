// One feed, which reads as a sentence such as "1st to 2nd in Pools".
import icons { Icon }
import ../rules/blocks { Block, Feed, Rank, Source }
import ../rules/feed_choices
import ../rules/words { Language }
import ../state

pub view FeedRow(block: Block, position: Size, index: Size, feed: Feed) {
  live name = "{block.title(state.current.language)}, feed {index + 1}"
  live ranks = feed_choices.ranks_for(state.day, feed)
  live source_id: Int? = if feed.source is :block(id) { id } else { none }

  fn save(changed: Feed) {
    state.change_block(block.id, it => it.feeds[index] = changed)
  }

  // The end of the range is pushed along, so that it never comes before the start.
  fn set_first(first: Rank) {
    save(Feed { ..feed, first, last: feed.last.map(last => max(first, last)) })
  }

  fn set_source(id: Int?) {
    save(Feed { ..feed, source: id.map(it => Source.block(it)) else :entrants })
  }

  <div class="feed">
    <select aria-label="First place of {@name}" value={feed.first} on.change={set_first(value)}>
      for rank in @ranks {
        <option value="{rank}">{Language.english.ordinal(rank)}</option>
      }
    </select>
    "to"
    <select
      aria-label="Last place of {@name}"
      value={feed.last}
      on.change={save(Feed { ..feed, last: value })}
    >
      for rank in @ranks.filter(it => it >= feed.first) {
        <option value="{rank}">{Language.english.ordinal(rank)}</option>
      }
      <option value="">"last"</option>
    </select>
    "in"
    <select
      class="source"
      aria-label="Source of {@name}"
      value={@source_id}
      on.change={set_source(value)}
    >
      <option value="">"Entrants"</option>
      for above in state.current.blocks.first_items(position) {
        <option value="{above.id}">{above.title(state.current.language)}</option>
      }
    </select>
    if block.feeds.size > 1 {
      <button
        class="ghost icon small"
        aria-label="Remove {@name}"
        on.click={state.change_block(block.id, it => _ = it.feeds.remove(index))}
      >
        <Icon name={icons.x}/>
      </button>
    }
  </div>
}
