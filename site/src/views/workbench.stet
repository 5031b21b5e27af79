import ./outline_tree { OutlineTree }

pub view Workbench() {
  <div class="workbench">
    <section class="panel middle" aria-label="Policy">
      <OutlineTree/>
    </section>
  </div>
}
