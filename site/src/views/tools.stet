// The tools, with Undo and Redo.
import icons { Icon }
import ../geometry/symmetry { Symmetry }
import ../hand { Tool }
import ../keeping
import ../studio

pub view Tools() {
  <section aria-label="Tools">
    <header>
      <h2>"Tools"</h2>
      <button class="ghost small" disabled={not studio.can_undo} on.click={keeping.undo()}>
        <Icon name={icons.undo_2}/>
        "Undo"
      </button>
      <button class="ghost small" disabled={not studio.can_redo} on.click={keeping.redo()}>
        <Icon name={icons.redo_2}/>
        "Redo"
      </button>
    </header>
    <div class="choices">
      for tool in Tool.all {
        <button class="tool" aria-pressed={hand.tool == tool} on.click={hand.pick_up(tool)}>
          <ToolIcon tool={tool}/>
          {tool.label}
        </button>
      }
    </div>
    <SymmetryChoice/>
  </section>
}

view SymmetryChoice() {
  live symmetry = hand.symmetry
  live is_recoloring = hand.tool == :recolor

  <div
    class="choices symmetry"
    class.idle={hand.tool == :lock}
    role="group"
    aria-label="Copies of each {if @is_recoloring { "recoloring" } else { "lead line" }}"
  >
    <span data-tip="Repeats what you {if @is_recoloring { "recolor" } else { "draw or erase" }} round the center">
      "Copies"
    </span>
    for copies in [1, 2, 3, 4, 6, 8] {
      <button
        class="small"
        aria-label={copies.with_noun("copy", "copies")}
        aria-pressed={@symmetry.copies == copies}
        on.click={hand.set_symmetry(Symmetry { ..@symmetry, copies })}
      >
        "{copies}"
      </button>
    }
    <button
      class="small mirror"
      aria-pressed={@symmetry.is_mirrored}
      on.click={hand.set_symmetry(Symmetry { ..@symmetry, is_mirrored: not @symmetry.is_mirrored })}
    >
      "Mirror"
    </button>
  </div>
}

view ToolIcon(tool: Tool) {
  match tool {
    :recolor => <Icon name={icons.paint_bucket}/>
    :lock => <Icon name={icons.lock}/>
    :freehand => <Icon name={icons.spline}/>
    :straight => <Icon name={icons.slash}/>
    :ring => <Icon name={icons.circle}/>
    :erase => <Icon name={icons.eraser}/>
  }
}
