import icons { Icon }
import ../brush { Shape, Tool }
import ../commands
import ../state/painting

pub view Toolbar() {
  <div class="toolbar">
    <div class="tools" role="group" aria-label="Tools">
      for tool in Tool.all {
        <button
          class="ghost"
          aria-pressed={painting.tool == tool}
          on.click={commands.run(:choose_tool(tool))}
        >
          <span class="swatch" data-tool={tool.name}><ToolIcon tool={tool}/></span>
          {tool.label}
        </button>
      }
    </div>
    <div class="segmented" role="group" aria-label="Shape">
      for shape in Shape.all {
        <button
          class="icon"
          aria-label={shape.label}
          data-tip={shape.label}
          aria-pressed={painting.shape == shape}
          on.click={commands.run(:choose_shape(shape))}
        >
          <Icon name={if shape == :box { icons.square_dashed } else { icons.brush }}/>
        </button>
      }
    </div>
  </div>
}

view ToolIcon(tool: Tool) {
  match tool {
    :look => <Icon name={icons.mouse_pointer_2}/>
    :pavement => <Icon name={icons.route}/>
    :pile_lawn => <Icon name={icons.mountain_snow}/>
    :building => <Icon name={icons.house}/>
    :hydrant => <Icon name={icons.flame}/>
    :corner => <Icon name={icons.eye}/>
    :eraser => <Icon name={icons.eraser}/>
    :send_to => <Icon name={icons.signpost}/>
  }
}
