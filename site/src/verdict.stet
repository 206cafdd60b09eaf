// How the page shows whether some nights are behind, on pace or ahead.
import icons { Icon }
import ./pace { Pace }

pub view Verdict(pace: Pace) {
  <span class="verdict toned {pace.standing().name}">
    <FlagIfBehind pace={pace}/>
    {pace.standing().label}
  </span>
}

pub view FlagIfBehind(pace: Pace) {
  if pace.standing() is :behind { <Icon name={icons.flag}/> }
}
