// The side of the page, whose tabs choose what the diagram lights up.
import widgets/tabs
import ../state/book { Lens }
import ./ancestry_panel { AncestryPanel }
import ./foulbrood_panel { FoulbroodPanel }
import ./symbols { Sign }
import ./temper_panel { TemperPanel }

pub view Traces() {
  <aside class="traces">
    <tabs.Tabs
      id="lenses"
      aria-label="What to trace"
      items={Lens.all}
      selected={book.focus.lens}
      on.select={book.look_through(value)}
    >
      view label(lens) {
        match lens {
          :foulbrood => { <Sign of={:foulbrood(none)}/> "Disease" }
          :temper => { <Sign of={:bad_temper}/> "Temper" }
          :ancestry => { <Sign of={:stocked}/> "Ancestry" }
        }
      }
    </tabs.Tabs>
    <tabs.Panel id="lenses" class="panel">
      match book.focus.lens {
        :foulbrood => <FoulbroodPanel/>
        :temper => <TemperPanel/>
        :ancestry => <AncestryPanel/>
      }
    </tabs.Panel>
  </aside>
}
