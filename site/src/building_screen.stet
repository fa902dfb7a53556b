// The treasurer's list of apartments.
import ../../src/apartments
import ./layout { Layout }

view BuildingScreen() at "/" in Layout {
  live listed = await Server.apartments.list()

  <h1>"Building"</h1>
  <p>{@listed.size.with_noun("apartment", "apartments")}</p>
}
