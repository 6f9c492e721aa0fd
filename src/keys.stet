// What each key means.
import extra/tui { Event, Key }
import ./app { Direction }
import ./page { Move }

pub type Command =
  | move(Move)
  | next_sick(Direction)
  | zoom_in
  | zoom_out
  | regroup
  | explain(place: Size)
  | look_inside
  | look_outward
  | release
  | undo
  | save
  | scroll_suspects(rows: Int)
  | help
  | quit

pub const reminder =
  "arrows  +/- zoom  1-9 explain  i inside  u undo  g group  n sick  ? help  q quit"

pub const help: List<(Text, Text)> = [
  ("arrows, h j k l", "move between tiles"),
  ("PgUp PgDn Home End", "move by pages, or to the first or last tile"),
  ("+ or Enter", "zoom in"),
  ("- or Esc", "zoom out"),
  ("n N", "select the next or previous sick machine"),
  ("g", "group the wall by an attribute"),
  ("1 to 9", "gather that suspect's machines into a block"),
  ("i", "rank inside the selected machine's block"),
  ("o", "rank one block further out, or the leftovers"),
  ("x", "release the ranked block, keeping its inner ones"),
  ("u", "undo the last choice or release"),
  ("w", "write the tile's sick machines to sick-N.txt"),
  ("[ ]", "scroll the suspects"),
  ("q", "quit"),
]

pub fn command_for(event: Event) -> Command? {
  :key(key, :plain) = event else return none
  if key is :char(char) and char.to_digit(10) is some(digit) and digit >= 1 {
    return :explain(digit - 1)
  }

  command_for_key(key)
}

table command_for_key(key: Key) -> Command? {
  :left or :char('h')                 => :move(:left)
  :right or :char('l')                => :move(:right)
  :up or :char('k')                   => :move(:up)
  :down or :char('j')                 => :move(:down)
  :page_up                            => :move(:previous_page)
  :page_down                          => :move(:next_page)
  :home                               => :move(:first)
  :end                                => :move(:last)
  :char('n')                          => :next_sick(:forward)
  :char('N')                          => :next_sick(:backward)
  :enter or :char('+') or :char('=')  => :zoom_in
  :escape or :backspace or :char('-') => :zoom_out
  :char('g')                          => :regroup
  :char('i')                          => :look_inside
  :char('o')                          => :look_outward
  :char('x')                          => :release
  :char('u')                          => :undo
  :char('w')                          => :save
  :char('[')                          => :scroll_suspects(-2)
  :char(']')                          => :scroll_suspects(2)
  :char('?')                          => :help
  :char('q')                          => :quit
  else                                => none
}
