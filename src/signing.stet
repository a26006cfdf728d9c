// Signs and checks datagrams, since anyone can forge a sender's address.
//
// A request is `SIGNATURE ROLE NAME JSON`, and a reply is `SIGNATURE JSON`. Each device has its own
// key, so a stolen one can't speak for the others.
import codec
import sha256
import server/config
import ./site { Site }
import ./units { Name }

pub type Role = sensor | crew | officer

type DeviceKey = Text where it.size > 0

// Each key is filed under `ROLE NAME`.
pub type Keyring { keys: Map<Text, DeviceKey> }

// A device's key is the HMAC of `ROLE NAME` under SITE_KEY, in hex, so there's just one secret to
// give the server.
pub fn Keyring.load(site: Site) -> Keyring {
  site_key = Keys.get_signing_key("SITE_KEY") else fail config.invalid("SITE_KEY", "isn't set")
  var keys = Map<Text, DeviceKey>()
  devices = site.sensors.map(name => "sensor {name}")
    + site.crews.map(name => "crew {name}")
    + site.officers.map(name => "officer {name}")
  for device in devices {
    :ok(key) = Keys.sign(site_key, device)
      else fail config.invalid("SITE_KEY", "must have at least 16 bytes")
    keys[device] = codec.hex(key)
  }

  Keyring { keys }
}

// A request's HMAC, which its copies share.
pub type Mac = List<u8>

// A request from one of the site's devices. Only `Keyring.open` can make one.
pub type Signed {
  pub readonly role: Role,
  pub readonly name: Name,
  pub readonly body: Text,
  pub readonly mac: Mac,
  pub readonly signature: Text,
  key: DeviceKey,
}

// Returns none unless the datagram was signed by the device that it names.
pub fn Keyring.open(self, datagram: [u8]) -> Signed? {
  // The datagram is the request's own words, and they were signed with that device's own key. So no
  // other datagram can pass for it, since even its signature has just one spelling.
  claim if result is some(it) {
    words = it.role.name.bytes + [' '] + it.name.bytes + [' '] + it.body.bytes
    datagram == it.signature.bytes + [' '] + words
      and @keys.get("{it.role.name} {it.name}") == it.key
      and it.signature == codec.hex(it.mac)
      and it.mac == sha256.hmac_of(it.key, words)
  }

  (signature, message) = try first_word(try datagram.utf8())
  (role, rest) = try first_word(message)
  (name, body) = try first_word(rest)
  key = try @keys.get("{role} {name}")
  mac = try codec.from_hex(signature)
  if codec.hex(mac) != signature or not sha256.hmac(key, message).matches(mac) { return none }
  Signed { role: try Role.from_name(role), name: try Name.of(name), body, mac, signature, key }
}

fn first_word(text: Str) -> (Str, Str)? {
  claim if result is some((first, others)) { text.bytes == first.bytes + [' '] + others.bytes }

  (word, rest) = text.cut(' ')
  (word, try rest)
}

pub fn Signed.reply_with(self, body: Str) -> Text { signed_reply(@key, @signature, body) }

// Another reply to the crew's earlier request that had this signature.
pub fn Keyring.reply_to_crew(self, crew: Str, signature: Str, body: Str) -> Text {
  key = @keys.get("crew {crew}") else panic("the crew has been heard from since the server started")

  // An earlier build may have saved a stranger's spelling of it.
  signed_reply(key, signature.lower_ascii(), body)
}

// The signature covers the request's too, so an old reply can't be passed off as this one.
fn signed_reply(key: DeviceKey, request_signature: Str, body: Str) -> Text {
  "{codec.hex(sha256.hmac(key, "{request_signature} {body}").to_send())} {body}"
}
