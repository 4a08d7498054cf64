// Everything that the mechanics enter, on a page for each subject.
import widgets/tabs
import ./mix_panel { MixPanel }
import ./rack_panel { RackPanel }
import ./room_panel { RoomPanel }
import ./selection { Subject }

pub view SidePanel() {
  <aside aria-label="Settings">
    <div class="stuck">
      <tabs.Tabs
        id="settings"
        aria-label="Settings"
        items={Subject.all}
        selected={selection.subject}
        on.select={selection.choose_subject(value)}
      >
        view label(subject) { {subject.label} }
      </tabs.Tabs>
      <tabs.Panel id="settings" class="settings">
        match selection.subject {
          :racks => <RackPanel/>
          :bikes => <MixPanel/>
          :room => <RoomPanel/>
        }
      </tabs.Panel>
    </div>
  </aside>
}
