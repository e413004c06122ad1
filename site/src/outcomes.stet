// The words and the symbol for each way in which a mark can turn out.
import icons { Icon }
import ./score { Outcome }

pub table label(outcome: Outcome) -> Str {
  :caught       => "Caught"
  :missed       => "Missed"
  :false_alarm  => "False alarm"
  :rightly_left => "Safe"
}

pub view Seal(outcome: Outcome) {
  <span class="seal" data-outcome={outcome} aria-hidden="true">
    match outcome {
      :caught => <Icon name={icons.check}/>
      :missed => <Icon name={icons.droplet}/>
      :false_alarm => <Icon name={icons.x}/>
      :rightly_left => <Icon name={icons.lock}/>
    }
  </span>
}
