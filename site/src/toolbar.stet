// The tools and the pace, along the bottom of the window.
import icons { Icon }
import ./controls { Tool }

// A remark stands in for the tool's hint while there is one.
pub view Toolbar(remark: Str) {
  <footer class="toolbar">
    <p role="status" class.remark={not remark.is_empty()}>
      if remark.is_empty() { {controls.tool.hint} } else { {remark} }
    </p>
    <div class="glass" role="group" aria-label="Controls">
      for tool in Tool.all {
        <button
          class="ghost"
          aria-label={tool.label}
          aria-pressed={controls.tool == tool}
          on.click={controls.choose(tool)}
        >
          match tool {
            :tickle => <Icon name={icons.feather}/>
            :shade => <Icon name={icons.cloud}/>
            :antelope => <Icon name={icons.sprout}/>
            :soothe => <Icon name={icons.moon}/>
          }
          <span class="label">{tool.label}</span>
        </button>
      }
      <hr/>
      <IconButton label="Find a rally" on.click={controls.find_rally()}>
        <Icon name={icons.locate_fixed}/>
      </IconButton>
      <IconButton
        label="Pause"
        aria-pressed={controls.pace is :paused}
        on.click={controls.toggle(:paused)}
      >
        <Icon name={icons.pause}/>
      </IconButton>
      <IconButton
        label="Hurry"
        aria-pressed={controls.pace is :fast}
        on.click={controls.toggle(:fast)}
      >
        <Icon name={icons.fast_forward}/>
      </IconButton>
      <IconButton
        label="Notebook"
        aria-pressed={controls.is_notebook_open}
        on.click={controls.toggle_notebook()}
      >
        <Icon name={icons.notebook_pen}/>
      </IconButton>
      <IconButton label="Show the rules" on.click={controls.show_help(true)}>
        <Icon name={icons.info}/>
      </IconButton>
    </div>
  </footer>
}

view IconButton(label: Str, children: view(), ...button) {
  <button class="ghost icon" aria-label={label} data-tip={label} ...>children()</button>
}
