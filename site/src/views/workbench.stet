import icons { Icon }
import ../desk
import ../rules/entries { Id, Kind, Terms }
import ./inspector { Inspector }
import ./outline_tree { OutlineTree }
import ./tray { Tray }

pub view Workbench() {
  var drop_level: Id? = none

  <div class="workbench">
    <Tray drop_level={edit @drop_level}/>
    <section class="panel middle" aria-label="Policy">
      <header>
        <button class="small" on.click={add_and_name("New level", :level(Terms {}))}>
          <Icon name={icons.folder_plus}/>"Add level"
        </button>
        <button class="small" on.click={add_and_name("Earlier claim", :earlier_payment(0))}>
          <Icon name={icons.history}/>"Add earlier payment"
        </button>
        <small>"inside {desk.outline.name_of(desk.current_level)}"</small>
      </header>
      <OutlineTree drop_level={@drop_level}/>
    </section>
    <Inspector key={desk.selected.id} entry={desk.selected}/>
  </div>
}

fn add_and_name(name: Str, kind: Kind) {
  desk.add(desk.current_level, name, kind)
  Window.focus("entry-name")
}
