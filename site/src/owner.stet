// How the treasurer's tables name an apartment's owner.
import icons { Icon }
import messages { translate }
import ../../src/ledger { Debtor }

pub view Owner(name: Str, is_abroad: Bool) {
  <bdi>{name}</bdi>
  if is_abroad {
    " "
    <span class="abroad"><Icon name={icons.plane}/>{translate("Abroad")}</span>
  }
}

pub view ApartmentAndOwner(debtor: Debtor) {
  <span class="two-lines">
    <strong>{debtor.account.number}</strong>
    <small><Owner name={debtor.owner} is_abroad={debtor.is_abroad}/></small>
  </span>
}
