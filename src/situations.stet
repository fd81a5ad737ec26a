// All that's known of one paper, apart from the journal's terms.
import time { Date }
import ./dates { Timeline }
import ./names { Name }
import ./policies { Policy }
import ./repositories { Repository }

pub data Situation {
  dates: Timeline,
  today: Date,
  funders: List<Name>,
  policies: List<Policy>,          // Only those that apply.
  repositories: List<Repository>,  // Only those that are open to the authors.
}
