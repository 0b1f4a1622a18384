// The voyages, commands and tables that several subjects' tests share.

// These are due at noon. No ship can carry both, as she'd have one day to get back from b to a.
pub const due = "--reply-by 2040-01-01T12:00:00Z"
pub const crude = "--to Acme --load a 2040-01-10 --discharge b 2040-01-12 {due}"
pub const diesel = "--to Bolt --load a 2040-01-13 --discharge d 2040-01-14 {due}"

pub const crude_line = "crude/1: aurora for Acme, a 2040-01-10 to b 2040-01-12"
pub const until_noon = "open until 2040-01-01T12:00:00Z"
pub const crude_expired = "{crude_line}, expired at 2040-01-01T12:00:00Z"

// The voyage of `crude`, a day sooner.
pub const earlier = "--load a 2040-01-09 --discharge b 2040-01-11"

// To load at c on day 30, a ship must leave a by day 21, or b by day 27.
pub const jet_terms = "--to Cirrus --load c 2040-01-30 --discharge b 2040-02-02"
pub const jet_loading = "c 2040-01-30"

// A voyage that a ship can take only if she's still at a on day 2.
pub const at_a =
  "--to Bolt --load a 2040-01-02 --discharge a 2040-01-03 --reply-by 2040-01-02T12:00:00Z"

pub const postpone_crude = "postpone crude/1 2040-01-11 2040-01-13"
pub const cancel_unloaded = "cancel crude/1 --not-loaded"

// With this, she couldn't have reached b in time to load crude there.
pub const slower_to_b = "from,to,days\na,b,3\nb,a,2\nb,c,3\na,c,9\n"

pub fn atlantic_table(rotterdam_to_bonny: Int, houston_to_bonny: Int = 20) -> Text {
  """
    from,to,days
    Rotterdam,Houston,16
    Rotterdam,Bonny,{rotterdam_to_bonny}
    Houston,Bonny,{houston_to_bonny}
    Faraway,Bonny,9000
    """
}

pub const to_houston = "--to Acme --discharge Houston 2027-02-20"
pub const due_today = "--reply-by 2027-01-08T12:00:00Z"

pub const setbacks: List<Text> = ["delay aurora a 2040-01-12", "cancel crude/1", postpone_crude]
