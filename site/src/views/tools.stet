// The tools, with Undo and Redo.
import icons { Icon }
import ../hand { Tool }
import ../studio

pub view Tools() {
  <section aria-label="Tools">
    <header>
      <h2>"Tools"</h2>
      <button class="ghost small" disabled={not studio.can_undo} on.click={studio.step_back()}>
        <Icon name={icons.undo_2}/>
        "Undo"
      </button>
      <button class="ghost small" disabled={not studio.can_redo} on.click={studio.step_forward()}>
        <Icon name={icons.redo_2}/>
        "Redo"
      </button>
    </header>
    <div class="choices">
      for tool in Tool.all {
        <button class="tool" aria-pressed={hand.tool == tool} on.click={hand.pick_up(tool)}>
          <ToolIcon tool={tool}/>
          {tool.label}
        </button>
      }
    </div>
  </section>
}

view ToolIcon(tool: Tool) {
  match tool {
    :recolor => <Icon name={icons.paint_bucket}/>
    :lock => <Icon name={icons.lock}/>
  }
}
