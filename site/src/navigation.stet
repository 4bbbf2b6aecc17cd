// Follows the tab's address.
import router
import ./rules/address { Address }

pub live current = Address.read(router.url)
