// The blocks, in the order in which they're filled and printed.
import icons { Icon }
import extra/sortable { Sortable }
import widgets/menus
import widgets/toasts
import ../rules/blocks { Block, Kind }
import ../rules/feed_choices
import ../rules/formats { Format }
import ../rules/warnings
import ../state
import ./block_card { BlockCard, KindIcon }
import ./notes { Notes }

const new_kinds: List<Kind> = [:pools(4), :knockout(true), :podium]

fn add_block(kind: Kind) {
  var list: List<Block> = copy state.current.blocks
  position = blocks.position_for(list, kind)
  id = blocks.unused_id(list)
  name = blocks.unused_name(list, state.current.language.say(kind.word()))
  feed = feed_choices.suggest_feed(state.day, position, kind)
  list.insert(position, Block { id, name, kind, feeds: [feed] })
  state.set_blocks(list)
  Window.focus("block-name-{id}")
}

fn move_block(move: sortable.Move<Int>) {
  var list: List<Block> = copy state.current.blocks
  move.apply(edit list, it => it.id)
  if not state.set_blocks(list) {
    toasts.show("A block has to stay below the blocks that feed it.", kind: :warning)
  }
}

pub view BlockList() {
  <div class="stack">
    <div class="row actions">
      <menus.Menu>
        view label() { <Icon name={icons.plus}/> "Add a block" }
        for kind in new_kinds key kind {
          <menus.MenuItem on.click={add_block(kind)}>
            <KindIcon kind={kind}/>{kind.word().english}
          </menus.MenuItem>
        }
      </menus.Menu>
      <FormatMenu/>
    </div>
    <Notes notes={warnings.about_idle_entrants(state.day)}/>
    if state.current.blocks.is_empty() {
      <p class="muted">"No blocks yet. Add one, or start from a format."</p>
    } else {
      <small class="muted">"Say which places feed each block. It sizes itself."</small>
    }
    <Sortable
      class="blocks"
      items={state.current.blocks}
      id={it => it.id}
      name={it => it.name}
      label="Order of blocks"
      by_handle_only
      on.move={move_block(value)}
    >
      view row(block) { <BlockCard block={block}/> }
    </Sortable>
  </div>
}

view FormatMenu() {
  <menus.Menu class="ghost">
    view label() { <Icon name={icons.layout_template}/> "Start from a format" }
    for format in Format.all {
      <menus.MenuItem
        aria-label={format.label}
        on.click={state.set_blocks(format.blocks(state.current.language))}
      >
        <span class="format">{format.label}<small class="muted">{format.detail}</small></span>
      </menus.MenuItem>
    }
  </menus.Menu>
}
