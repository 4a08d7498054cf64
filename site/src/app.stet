// A planner for a station's bicycle room, which counts the places that its racks really offer.
import icons { Icon }
import ./floor_plan { FloorPlan }
import ./summary { Summary }

view Page() {
  <div class="app">
    <header class="top-bar">
      <span class="logo"><Icon name={icons.bike}/></span>
      <hgroup>
        <h1>"Bicycle Rack Fit Tester"</h1>
        <p>"How many bikes really fit in the station's racks?"</p>
      </hgroup>
    </header>
    <main class="results">
      <Summary/>
      <section class="panel plan"><FloorPlan/></section>
    </main>
  </div>
}
