import widgets/toasts
import ./views/alignment { Alignment }
import ./views/building_form { BuildingForm }
import ./views/description_card { DescriptionCard }
import ./views/masthead { Masthead }
import ./views/plan { Plan }
import ./views/required_form { RequiredForm }
import ./views/sign_off { SignOff }
import ./views/strip_list { StripList }
import ./views/verdict { VerdictBanner }

view Page() {
  <div class="app">
    <Masthead/>
    <main>
      <div class="board"><VerdictBanner/><Plan/></div>
      <div class="worksheet">
        <p class="introduction muted screen-only">
          "Enter a lot's old deed and its new survey. A different north and any copying errors are "
          "set aside, to leave the land that really differs."
        </p>
        <DescriptionCard source={:deed}/>
        <DescriptionCard source={:survey}/>
        <Alignment/>
        <StripList/>
        <RequiredForm/>
        <BuildingForm/>
        <SignOff/>
      </div>
    </main>
    <toasts.ToastList class="screen-only"/>
  </div>
}
