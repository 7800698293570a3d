// The tabs under the chart.
import widgets/tabs
import ./alternatives { Alternatives }
import ./method_note { MethodNote }
import ./seam_list { SeamList }
import ./series_table { SeriesTable }

pub table Detail | label: Str {
  seams          | "Seams"
  choices        | "Other choices"
  series         | "The series"
  method         | "Method note"
}

var shown = Detail.seams

pub action show_seam(number: Int) {
  restart if running

  @shown = :seams
  await next_draw()
  Window.focus("seam-{number}")
}

pub view Details() {
  <section class="details">
    <tabs.Tabs
      id="details"
      aria-label="Details"
      items={Detail.all}
      selected={@shown}
      on.select={@shown = value}
    >
      view label(detail) { "{detail.label}" }
    </tabs.Tabs>
    <tabs.Panel id="details" class="panel">
      match @shown {
        :seams => <SeamList/>
        :choices => <Alternatives/>
        :series => <SeriesTable/>
        :method => <MethodNote/>
      }
    </tabs.Panel>
  </section>
}
