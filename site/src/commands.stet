// Everything that a button or a key can ask for.
import widgets/dialog
import widgets/shortcuts { Command }
import ./game
import ./hand
import ./rules/tool { Tool }
import ./rules/valley { Spring }

pub type Order = choose(Tool) | shelter | pause | hurry | new_valley | help

pub var shows_help = false
pub live is_dialog_open = @shows_help or offer_new_valley.running

// The spring whose shelter tints the ground.
pub var shown_shelter: Spring? = none

live controls: List<Command<Order>> = [
  Command { id: :shelter, label: "Shelter", keys: "s" },
  Command { id: :pause, label: "Pause", keys: "p" },
  Command { id: :hurry, label: "Hurry", keys: "h" },
  Command { id: :new_valley, label: "New valley", keys: "n" },
  Command { id: :help, label: "Help", keys: "?" },
]

pub live all = Tool.all.map(command_for) + @controls

pub fn command_for(tool: Tool) -> Command<Order> {
  Command { id: :choose(tool), label: tool.label, keys: "{Int(tool) + 1}" }
}

pub fn run(order: Order) {
  match order {
    :choose(tool) => hand.choose(tool)
    :shelter => @shown_shelter = shelter_after(@shown_shelter)
    :pause => game.toggle_pause()
    :hurry => game.toggle_hurry()
    :new_valley => offer_new_valley()
    :help => @shows_help = not @shows_help
  }
}

table shelter_after(shown: Spring?) -> Spring? {
  none        => :this
  some(:this) => :next
  some(:next) => none
}

action offer_new_valley() {
  skip if running

  detail = "The trees, hedges and fans here will be left behind."
  if await dialog.confirm("Move to a new valley?", detail: detail, accept: "Move") {
    game.move_to_next_valley()
  }
}
