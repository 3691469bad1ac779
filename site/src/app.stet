import icons { Icon }
import ./desk
import ./views/alignment { Alignment }
import ./views/building_form { BuildingForm }
import ./views/description_card { DescriptionCard }
import ./views/plan { Plan }
import ./views/strip_list { StripList }
import ./views/verdict { VerdictBanner }

view Page() {
  <div class="app">
    <header class="masthead">
      <h1><Icon name={icons.land_plot}/>"Deed Against Survey"</h1>
      <input
        class="lot-name"
        aria-label="Lot or applicant"
        placeholder="Lot or applicant"
        value={desk.lot.name}
        on.input={desk.rename(value)}
      />
    </header>
    <main>
      <div class="board"><VerdictBanner/><Plan/></div>
      <div class="worksheet">
        <DescriptionCard source={:deed}/>
        <DescriptionCard source={:survey}/>
        <Alignment/>
        <StripList/>
        <BuildingForm/>
      </div>
    </main>
  </div>
}
