// A rating beside the truth.
import ../rules/suspects { Verdict }
import ../words

pub view Figures(verdict: Verdict) {
  <dl class="figures">
    <div class="you"><dt>"You said"</dt><dd>{words.signed(verdict.rating)}</dd></div>
    <div class="truth"><dt>"True effect"</dt><dd>{words.signed(verdict.rat.effect())}</dd></div>
  </dl>
}
