// The household's rules, and the devices that they're for.
import time
import zone
import ./directory { Directory }
import ./limits { Limits }

// The router's name for a device, such as its MAC address, in lower case.
pub type Device = distinct Text where is_device(it)

fn is_device(name: Str) -> Bool {
  1 <= name.size <= 64
    and name.bytes.all(byte => byte is 'a'..='z' | '0'..='9' | ':' | '.' | '-' | '_')
}

pub fn Device.read(name: Str) -> Device? { Device.of(name.lower_ascii()) }

test "a device may be named by its address or its host name" {
  name = each("3C:22:FB:01:02:03", "3c-22-fb-01-02-03", "192.168.1.9", "fe80::1", "Zoe_tablet")
  expect Device.read(name) is some(device) and Text(device) == name.lower_ascii()
}

// `weekend` is complete: it has the usual limits wherever the rules' weekend leaves one out. The
// limits are shared, since each question that waits for the disk has a copy of its child.
pub data Child { name: Text, usual: Frozen<Limits>, weekend: Frozen<Limits> }

// Weekdays count from 1 for Monday.
const friday = 5
const saturday = 6

// `day` counts from 1 January 1970, and the 3rd was a Saturday.
spec fn is_weekend(day: Int) -> Bool { (day - 2).floor_mod(7) < 2 }

// `date` is the household's.
pub fn Child.limits_on(self, date: time.Date) -> read Limits {
  claim identical(
    result,
    if is_weekend(time.epoch_day(date)) { @weekend.value } else { @usual.value },
  )

  if date.weekday() >= saturday { @weekend.value } else { @usual.value }
}

pub fn Child.limits_on_day_after(self, date: time.Date) -> read Limits {
  claim identical(
    result,
    if is_weekend(time.epoch_day(date) + 1) { @weekend.value } else { @usual.value },
  )

  if friday <= date.weekday() <= saturday { @weekend.value } else { @usual.value }
}

pub type Owner = child(Child) | unrestricted

pub data Household {
  home: zone.Zone,
  directory: Directory,
  owners: Map<Device, Owner>,
  children: List<Child>,
  timed_categories: List<Text>,  // those that aren't night-only, in the rules' order
}
