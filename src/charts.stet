// The shop's chart, which everyone may read and only butchers may change.
import server/backend { User }
import ../share/chart { Chart }
import ./state { State }

export query current(_user: User, db: State) -> Chart { db.chart }
