import icons { Icon }
import ../desk
import ../rules/entries { Kind, Terms }
import ./inspector { Inspector }
import ./outline_tree { OutlineTree }

pub view Workbench() {
  <div class="workbench">
    <section class="panel middle" aria-label="Policy">
      <header>
        <button class="small" on.click={add_and_name("New level", :level(Terms {}))}>
          <Icon name={icons.folder_plus}/>"Add level"
        </button>
        <button class="small" on.click={add_and_name("Earlier claim", :earlier_payment(0))}>
          <Icon name={icons.history}/>"Add earlier payment"
        </button>
        <small>"inside {desk.outline.name_of(desk.current_level)}"</small>
      </header>
      <OutlineTree/>
    </section>
    <Inspector key={desk.selected.id} entry={desk.selected}/>
  </div>
}

fn add_and_name(name: Str, kind: Kind) {
  desk.add_inside(desk.current_level, name, kind)
  Window.focus("entry-name")
}
