// The keyboard's shortcuts.
import widgets/shortcuts { Command }
import ./controls { Order, Tool, ask }

type Action = choose(Tool) | toggle_pause | order(Order)

var listener = shortcuts.Listener()

live commands: List<Command<Action>> = Tool.all.map(tool => {
  Command { id: Action.choose(tool), label: tool.label, keys: tool.shortcut }
})
  + [
    Command { id: Action.toggle_pause, label: "Pause or play", keys: "p" },
    Command { id: Action.order(:undo), label: "Undo", keys: "mod+z" },
    Command { id: Action.order(:redo), label: "Redo", keys: "mod+shift+z" },
  ]

pub fn press(event: KeyEvent) {
  chosen = @listener.press(event, @commands) else return
  match chosen {
    :choose(tool) => controls.choose_tool(tool)
    :toggle_pause =>
      controls.set_pace(if controls.settings.pace == :paused { :steady } else { :paused })
    :order(order) => ask(order)
  }
}
