// Paragraphs like those in customers' documents.
import ./survey { Sample }

const novel = """
  The ferry left at a quarter to seven, and Vera watched the town go small behind the rain. “You
  will write?” her aunt had asked. Yes, she had said, every week; but the jetty was a gray line now,
  the gulls had turned lazily back, and she could think of nothing except the letter in her coat.
  """

const contract = """
  § 14. The Tenant shall pay £2,350 (or €2,780) on the first day of each Quarter. If payment is 96
  hours late, Young & Xavier may charge 5% interest, WITHOUT WAIVING ANY OTHER RIGHT. Notices go to:
  Dock House, Upper King Street, marked “For the Landlord’s Agent”.
  """

const menu = """
  To begin: pea & mint soup, or Jersey oysters with shallot vinegar. To follow: Cornish hake, brown
  butter and capers; Zürich veal with rösti; or a warm tart of leeks and Gruyère. Plum soufflé takes
  twenty minutes — worth the wait! Espresso, Madeira and Belgian pralines, 4–9 pm.
  """

const report = """
  We measured the river at twelve stations between March and October. Average flow fell by a fifth,
  while temperature rose in all but two of the shaded reaches. These results suggest that planting
  along the banks would do more for young salmon than any of the expensive works proposed so far.
  """

pub const samples: List<Sample> = [
  Sample { title: "Novel", text: novel },
  Sample { title: "Contract", text: contract },
  Sample { title: "Menu", text: menu },
  Sample { title: "Report", text: report },
]
