import ./views/headline { Headline }
import ./views/series_table { SeriesTable }

view Page() {
  <main class="flow">
    <h1>"Price Series Splicer"</h1>
    <Headline/>
    <SeriesTable/>
  </main>
}
