// What the keyboard's shortcuts do, and the buttons that choose how to paint, or undo and redo.
import widgets/shortcuts { Command }
import ./brush { Shape, Tool }
import ./destinations { Pick }
import ./state/desk
import ./state/painting
import ./state/pick
import ./state/playback
import ./state/unfinished

pub type Action =
  | choose_tool(Tool)
  | choose_shape(Shape)
  | choose_pick(Pick)
  | cancel
  | undo
  | redo
  | play
  | step(Int)

pub fn all() -> List<Command<Action>> {
  tools = Tool.all.map(tool => Command {
    id: Action.choose_tool(tool),
    label: tool.label,
    keys: "{Int(tool) + 1}",
  })

  tools + [
    Command { id: Action.choose_shape(:box), label: "Paint boxes", keys: "b" },
    Command { id: Action.choose_shape(:freehand), label: "Paint freehand", keys: "f" },
    Command { id: Action.cancel, label: "Cancel a stroke", keys: "escape" },
    Command { id: Action.undo, label: "Undo", keys: "mod+z" },
    Command { id: Action.redo, label: "Redo", keys: "mod+shift+z" },
    Command { id: Action.play, label: "Play or stop the winter", keys: "p" },
    Command { id: Action.step(-1), label: "Previous storm or thaw", keys: "," },
    Command { id: Action.step(1), label: "Next storm or thaw", keys: "." },
  ]
}

// A stroke that's under way ends first, whatever the command is.
pub fn run(command: Action) {
  if command is not :cancel { unfinished.end_stroke() }
  match command {
    :choose_tool(tool) => painting.choose_tool(tool)
    :choose_shape(shape) => painting.choose_shape(shape)
    :choose_pick(chosen) => pick.choose(chosen)
    :cancel => painting.cancel()
    :undo => desk.undo_change()
    :redo => desk.redo_change()
    :play => playback.toggle()
    :step(stages) => playback.show(playback.stage + stages)
  }
}
