// What each key means.
import extra/tui { Event, Key }
import ./app { Direction }
import ./page { Move }

pub type Command = move(Move) | next_sick(Direction) | zoom_in | zoom_out | quit

pub const reminder = "arrows move  +/- zoom  n next sick  q quit"

pub fn command_for(event: Event) -> Command? {
  if event is :key(key, :plain) { command_for_key(key) } else { none }
}

table command_for_key(key: Key) -> Command? {
  :left or :char('h')                 => :move(:left)
  :right or :char('l')                => :move(:right)
  :up or :char('k')                   => :move(:up)
  :down or :char('j')                 => :move(:down)
  :page_up                            => :move(:previous_page)
  :page_down                          => :move(:next_page)
  :home                               => :move(:first)
  :end                                => :move(:last)
  :char('n')                          => :next_sick(:forward)
  :char('N')                          => :next_sick(:backward)
  :enter or :char('+') or :char('=')  => :zoom_in
  :escape or :backspace or :char('-') => :zoom_out
  :char('q')                          => :quit
  else                                => none
}
