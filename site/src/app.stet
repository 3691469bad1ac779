import widgets/toasts
import ./views/alignment { Alignment }
import ./views/building_form { BuildingForm }
import ./views/description_card { DescriptionCard }
import ./views/masthead { Masthead }
import ./views/plan { Plan }
import ./views/sign_off { SignOff }
import ./views/strip_list { StripList }
import ./views/verdict { VerdictBanner }

view Page() {
  <div class="app">
    <Masthead/>
    <main>
      <div class="board"><VerdictBanner/><Plan/></div>
      <div class="worksheet">
        <DescriptionCard source={:deed}/>
        <DescriptionCard source={:survey}/>
        <Alignment/>
        <StripList/>
        <BuildingForm/>
        <SignOff/>
      </div>
    </main>
    <toasts.ToastList class="screen-only"/>
  </div>
}
