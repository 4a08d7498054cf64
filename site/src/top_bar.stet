// The page's title, and the commands that apply to the whole plan.
import browser
import icons { Icon }
import json
import uploads
import widgets/menus
import widgets/toasts
import ./editor
import ./examples
import ./plans { Plan }

pub view TopBar(on.help) {
  <header>
    <span class="logo"><Icon name={icons.bike}/></span>
    <hgroup>
      <h1>"Bicycle Rack Fit Tester"</h1>
      <p>"How many bikes really fit in the station's racks?"</p>
    </hgroup>
    <div class="commands">
      <button
        class="ghost icon"
        aria-label="Undo"
        data-tip="Undo"
        disabled={not editor.can_undo}
        on.click={editor.undo()}
      >
        <Icon name={icons.undo_2}/>
      </button>
      <button
        class="ghost icon"
        aria-label="Redo"
        data-tip="Redo"
        disabled={not editor.can_redo}
        on.click={editor.redo()}
      >
        <Icon name={icons.redo_2}/>
      </button>
      <menus.Menu class="ghost">
        view label() { "Examples"<Icon name={icons.chevron_down}/> }
        for (name, plan) in examples.all key name {
          <menus.MenuItem on.click={replace_plan(plan, name)}>{name}</menus.MenuItem>
        }
      </menus.Menu>
      <uploads.FileButton
        class="ghost"
        aria-label="Open a plan"
        accept=".json,application/json"
        multiple={false}
        on.files={for file in value { open_file(file) }}
      >
        <Icon name={icons.folder_open}/><span class="wide-only">"Open"</span>
      </uploads.FileButton>
      <button class="ghost" aria-label="Download this plan" on.click={download()}>
        <Icon name={icons.download}/><span class="wide-only">"Download"</span>
      </button>
      <button class="ghost" aria-label="How it works" on.click={on.help()}>
        <Icon name={icons.info}/><span class="wide-only">"How it works"</span>
      </button>
    </div>
  </header>
}

fn replace_plan(opened: Plan, name: Str) {
  is_same = opened == editor.plan
  editor.replace_with(opened)
  toasts.show(
    if is_same {
      "That plan is already open."
    } else {
      "Opened “{name}”. Undo brings back the last plan."
    }
  )
}

action open_file(file: File) {
  queue if running

  text = await Files.read_text(file)
  if plans.read(text else "") is some(plan) {
    replace_plan(plan, Files.name(file))
  } else {
    toasts.show("“{Files.name(file)}” isn't a plan from this page.", kind: :error)
  }
}

fn download() {
  Files.download(File([json.encode(editor.plan)], "bicycle-room.json"))
}
