// The search for rotas runs in a worker. It, and what it finds, last only as long as its terms.
import worker
import ../rules/rotas { Finding, Rota, Terms }
import ../rules/week { invented_days }
import ./settings

pub type Stage = idle | searching | found(List<Finding>) | failed | outdated

data Search { terms: Terms, stage: Stage }

var latest: Search? = none

pub live stage = if @latest is some(search) and search.terms == settings.terms {
  search.stage
} else {
  Stage.idle
}

pub action find() {
  restart if running

  terms = settings.newest_terms()
  @latest = Search { terms, stage: :searching }
  answer = await worker.run(() => rotas.search(invented_days(), terms))
  @latest = Search {
    terms,
    stage: if answer is some(findings) { :found(findings) } else { :failed },
  }
}

pub fn use(rota: Rota) {
  search = copy (@latest else return)
  if not settings.use_rota(rota.plan, search.terms) {
    @latest = Search { terms: settings.terms, stage: :outdated }
  }
}

task end_when_terms_change {
  restart on settings.terms

  if @latest is some(search) and search.terms != settings.terms {
    find.stop()
    @latest = none
  }
}
