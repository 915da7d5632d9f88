// The slip of paper under a stray page, which shows its pencil marks and opens a menu of names.
import icons { Icon }
import widgets/menus
import ../library
import ../playback
import ../rules/pencil { offered }
import ../words

pub view Marks(seat: Int) {
  live names = library.pencil.names_on(library.game, seat)
  live holder = library.game.instrument(seat).label

  <menus.Menu
    class="plain slip"
    aria-label="Pencil on {@holder}'s page, {words.marks(library.game, @names)}"
    popup_label="Whose {@holder}'s page may be"
  >
    view label() { <Writing names={@names}/> }
    <Choices seat={seat} names={@names}/>
  </menus.Menu>
}

// The names cover their count, unless they don't fit.
view Writing(names: [Int]) {
  if names.is_empty() {
    <Icon name={icons.pencil}/>
  } else {
    <span class="writing">
      <span class="count">{names.size.with_noun("name", "names")}</span>
      <span class="names">{names.map(name => library.game.instrument(name).label).join(", ")}</span>
    </span>
  }
}

view Choices(seat: Int, names: [Int]) {
  // A playing that's still waiting for its sound mustn't start behind the menu.
  task make_way_for_menu { playback.stop_unless_started() }

  for name in offered(library.game, seat) {
    <menus.CheckboxItem
      checked={names.has(name)}
      on.click={library.set_mark(seat, name, not names.has(name))}
    >
      {library.game.instrument(name).label}
    </menus.CheckboxItem>
  }
}
