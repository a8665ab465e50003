// Why a run is refused when a ticket would wait forever.
import ./desk { Name }
import ./policy { Policy }

pub type Site = shift | region

// Under this policy, a ticket is waiting for a shift or a region whose holidays never end.
pub data EndlessWait { policy: Policy, site: Site, name: Name }

pub fn EndlessWait.message(self) -> Text {
  "{@policy} can't finish: a ticket is waiting for {@site.name} \"{@name}\", "
    + "whose \"holidays\" never end"
}
