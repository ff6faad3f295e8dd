// The row of leaves at the top of the page, which names each one as it's found, and shows what
// has become of its creatures.
import icons { Icon }
import ./rules/creatures { Creature }
import ./rules/leaves { Leaf }
import ./rules/progress
import ./rules/roundel { Fate }
import ./session

pub view Ledger() {
  <ol aria-label="Pages, from the newest to the oldest">
    for leaf in Leaf.all { <Entry leaf={leaf}/> }
  </ol>
}

view Entry(leaf: Leaf) {
  live is_found = progress.is_found(session.desk.board, leaf)
  live percent = progress.percent_of(session.desk.board, leaf)

  <li class.is-found={@is_found}>
    if @is_found {
      <span class="swatch" style.border-color={leaf.color}>
        <span
          style.background-color={leaf.color}
          style.height="{if leaf == :gilded_board { 100 } else { 100 - @percent }}%"
        ></span>
      </span>
      <span class="title">{leaf.title}</span>
      <span class="share">
        "{@percent}%"
        <span class="verb">
          if leaf == :gilded_board { " bare" } else { " peeled" }
        </span>
      </span>
    } else {
      <span class="swatch" role="img" aria-label="Not found yet">"?"</span>
    }

    if leaf != :gilded_board {
      <span class="creatures">
        for creature in Creature.all.filter(it => it.leaf() == leaf) { <Mark creature={creature}/> }
      </span>
    }
  </li>
}

view Mark(creature: Creature) {
  live fate = session.desk.fate_of(creature)
  live label = "{if @fate == :hidden { "Creature" } else { creature.title }}: {@fate.text}"

  <span class="mark" role="img" aria-label={@label} title={@label}><FateIcon fate={@fate}/></span>
}

pub view FateIcon(fate: Fate) {
  <span class="fate fate-{fate.name}">
    match fate {
      :hidden => <Icon name={icons.circle_dashed}/>
      :in_sight => <Icon name={icons.eye}/>
      :torn => <Icon name={icons.x}/>
      :rescued => <Icon name={icons.check}/>
    }
  </span>
}
