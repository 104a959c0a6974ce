// One party's own page.
import ../../src/ratings
import ./kinds { KindTile }
import ./layout { Shell }
import ./scorecard { ScorecardView }

view PartyScreen(id: Text) at "/partners/{id}" in Shell {
  live card = await Server.ratings.scorecard(id)
  live party = @card.standing.party

  <title>{@party.name}</title>
  <header>
    <div class="row party-title">
      <KindTile kind={@party.kind}/>
      <hgroup>
        <h1>{@party.name}</h1>
        <p>
          {kinds.label(@party.kind)} if not @party.town.is_blank() { " · {@party.town}" }
        </p>
      </hgroup>
    </div>
  </header>
  <ScorecardView card={@card}/>
}
