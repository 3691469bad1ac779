import icons { Icon }
import ./desk
import ./views/alignment { Alignment }
import ./views/building_form { BuildingForm }
import ./views/description_card { DescriptionCard }
import ./views/plan { Plan }
import ./views/sign_off { SignOff }
import ./views/strip_list { StripList }
import ./views/verdict { VerdictBanner }

view Page() {
  <div class="app">
    <header class="masthead">
      <h1><Icon name={icons.land_plot}/>"Deed Against Survey"</h1>
      <input
        class="lot-name screen-only"
        aria-label="Lot or applicant"
        placeholder="Lot or applicant"
        value={desk.lot.name}
        on.input={desk.rename(value)}
      />
      <p class="printed-name print-only">{desk.lot.name}</p>
      <div class="tools screen-only">
        <button on.click={Window.print()}><Icon name={icons.printer}/>"Print"</button>
      </div>
    </header>
    <main>
      <div class="board"><VerdictBanner/><Plan/></div>
      <div class="worksheet">
        <DescriptionCard source={:deed}/>
        <DescriptionCard source={:survey}/>
        <Alignment/>
        <StripList/>
        <BuildingForm/>
        <SignOff/>
      </div>
    </main>
  </div>
}
