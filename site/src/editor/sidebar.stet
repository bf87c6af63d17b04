import ./settings { Settings }

pub view Sidebar() {
  <aside class="sidebar" aria-label="Plan"><Settings/></aside>
}
