// One block's name, feeds and setting, with what they add up to.
import icons { Icon }
import ../rules/blocks { Block, Kind }
import ../rules/feed_choices
import ../rules/stage { Stage }
import ../rules/warnings
import ../sheets/marks
import ../state
import ./feed_row { FeedRow }
import ./notes { Notes }

pub view KindIcon(kind: Kind) {
  match kind {
    :pools(_) => <Icon name={icons.grid_3x3}/>
    :knockout(_) => <Icon name={icons.network}/>
    :podium => <Icon name={icons.award}/>
  }
}

pub view BlockCard(block: Block) {
  at = state.current.blocks.find_where(it => it.id == block.id) else return
  title = block.title(state.current.language)

  <div class="block tone-{marks.block_tone(block)}">
    <div class="line">
      <span class="kind"><KindIcon kind={block.kind}/></span>
      <input
        id="block-name-{block.id}"
        aria-label="Name of block {at + 1}"
        placeholder={title}
        value={block.name}
        on.input={state.change_block(block.id, it => it.name = value, field: "name {block.id}")}
      />
      <button
        class="ghost icon small"
        aria-label="Remove {title}"
        data-tip="Remove this block"
        on.click={state.set_blocks(blocks.without(state.current.blocks, block.id))}
      >
        <Icon name={icons.trash_2}/>
      </button>
    </div>
    for index, feed in block.feeds key index {
      <FeedRow block={block} position={at} index={index} feed={feed}/>
    }
    <div class="line">
      <Setting block={block} title={title}/>
      <button
        class="ghost small end"
        aria-label="More places for {title}"
        on.click={add_feed(block, at)}
      >
        <Icon name={icons.plus}/>"More places"
      </button>
    </div>
    if block.kind is not :podium {
      <label>
        <input
          type="checkbox"
          aria-label="Save for last: {title}"
          checked={block.is_saved_for_last}
          on.change={state.change_block(block.id, it => it.is_saved_for_last = checked)}
        />
        "Save for last"
      </label>
    }
    for division in state.day.divisions key division.class {
      stage = division.draw.stages[at]
      if stage.seeds.is_empty() { continue }
      <small class="outcome muted">
        if division.class is some(class) { "{class.title(:english)}: " }
        {outcome(stage)}
      </small>
    }
    <Notes notes={warnings.about_one_block(state.day, at)}/>
  </div>
}

fn add_feed(block: Block, position: Size) {
  feed = feed_choices.suggest_feed(state.day, position, block.kind)
  state.change_block(block.id, it => it.feeds.push(feed))
}

view Setting(block: Block, title: Str) {
  match block.kind {
    :pools(largest) => <select
      aria-label="Pool size in {title}"
      value={largest}
      on.change={state.change_block(block.id, it => it.kind = :pools(value))}
    >
      for size in 3..=12 { <option value="{size}">"Up to {size} in a pool"</option> }
    </select>
    :knockout(wants_bronze) => <label>
      <input
        type="checkbox"
        aria-label="Race for third in {title}"
        checked={wants_bronze}
        on.change={state.change_block(block.id, it => it.kind = :knockout(checked))}
      />
      "Race for third"
    </label>
    :podium => {}
  }
}

fn outcome(stage: Stage) -> Text {
  var facts: List<Text> = [stage.seeds.size.with_noun("dog", "dogs")]
  if not stage.pools.is_empty() { facts.push(stage.pools.size.with_noun("pool", "pools")) }
  if not stage.races.is_empty() { facts.push(stage.races.size.with_noun("race", "races")) }
  if stage.byes() > 0 { facts.push(stage.byes().with_noun("bye", "byes")) }
  facts.join(" · ")
}
