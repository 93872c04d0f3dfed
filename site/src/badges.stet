// The words and the colors for how far a match or a trip has got.
import ../../src/schedule { Stage }
import ../../src/sides { Status }

pub view StageBadge(stage: Stage) {
  <span class="badge {stage_tone(stage)}">{stage_label(stage)}</span>
}

pub table stage_label(stage: Stage) -> Str {
  :upcoming        => "Still to come"
  :needs_result    => "Was it played?"
  :needs_agreement => "Not yet agreed"
  :disputed        => "Disputed"
  :played          => "Played"
  :no_show         => "No-show"
  :called_off      => "Called off"
}

table stage_tone(stage: Stage) -> Literal {
  :needs_result or :needs_agreement or :disputed => "warning"
  :played  => "success"
  :no_show => "danger"
  _        => ""
}

pub view StatusBadge(status: Status) {
  <span class="badge {status_tone(status)}">{status_label(status)}</span>
}

table status_label(status: Status) -> Str {
  :at_home      => "At home"
  :absent       => "Didn't turn up"
  :called_off   => "Called off"
  :upcoming     => "Still to come"
  :not_claimed  => "Not claimed"
  :needs_result => "Waiting for the result"
  :needs_fare   => "Waiting for a fare"
  :counted      => "Counted"
  :wasted       => "Wasted journey"
}

table status_tone(status: Status) -> Literal {
  :not_claimed or :needs_result or :needs_fare => "warning"
  :counted => "success"
  :absent  => "danger"
  :wasted  => "hue-3"
  _        => ""
}
