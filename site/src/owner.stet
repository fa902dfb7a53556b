// How the treasurer's tables name an apartment's owner.
import icons { Icon }
import messages { translate }

pub view Owner(name: Str, is_abroad: Bool) {
  <bdi>{name}</bdi>
  if is_abroad {
    " "
    <span class="abroad"><Icon name={icons.plane}/>{translate("Abroad")}</span>
  }
}

pub view ApartmentAndOwner(number: Str, owner: Str, is_abroad: Bool) {
  <span class="two-lines">
    <strong>{number}</strong>
    <small><Owner name={owner} is_abroad={is_abroad}/></small>
  </span>
}
