// Sheets for the tests in this folder, which compare whole reports, and for those of the command.
import ../main { report_on }
import ../sheet

pub fn report_for(text: Str) -> Text { report_on(sheet.parse(text)) }

pub const kitchen_sheet: [u8] = embed "../../examples/kitchen.csv"

// The example before Cy's transfer was made, so that it can still be changed.
pub fn kitchen_before_transfer() -> Text {
  kitchen_sheet.utf8_lossy().replace("transferred,G3,400,ramp", "")
}

// Five rows of purposes and wordings, with no money yet.
pub const roof_and_kitchen = """
    purpose,roof,1000
    purpose,kitchen,canceled
    purpose,general,fund
    wording,slate,roof,ask
    wording,card,kitchen,ask

    """

// Eight rows, after which the books are closed, and the roof is 300 short.
pub const short_roof = """
    purpose,roof,1000
    purpose,kitchen,canceled
    wording,slate,roof,ask
    wording,card,kitchen,ask
    gift,G1,Ann,500,card,2026-03-01
    gift,G2,Bo,500,card,2026-03-01
    gift,G3,Cy,700,slate,2026-03-01
    closed,2026-06-30

    """

// A finished appeal whose roof came to 300 less than its cost. One final refund has been paid.
pub const under_cost = """
    purpose,roof,2000
    purpose,kitchen,canceled
    wording,slate,roof,ask
    wording,card,kitchen,ask
    gift,G1,Ann,1200,slate,2026-03-01
    gift,G2,Bo,300,slate,2026-03-01
    gift,G3,Cy,400,card,2026-03-01
    bill,roof,500,2026-05-01
    bill,kitchen,100,2026-05-01
    pledge,Ed,800,slate
    closed,2026-06-30
    reply,Cy,,refund
    refunded,G3,300
    bill,roof,1200,2026-09-01
    gift,G4,Ed,500,slate,2027-03-31
    finished,2027-03-31
    reply,Ann,,refund
    reply,Ed,,refund
    final,refunded,G1,160

    """

// A finished appeal in which Bo and Cy have each replied about both accounts.
pub const with_final_replies = """
    purpose,roof,1000
    purpose,ramp,600
    purpose,general,fund
    wording,slate,roof,ask
    wording,rail,ramp,ask
    gift,G1,Ann,1000,slate,2026-03-01
    gift,G2,Bo,500,rail,2026-03-01
    gift,G3,Bo,250,rail,2026-03-01
    gift,G4,Cy,250,rail,2026-03-01
    closed,2026-06-30
    reply,Bo,,refund
    reply,Cy,,split,roof,100
    refunded,G2,200
    transferred,G4,100,roof
    bill,roof,1150,2026-09-01
    bill,ramp,400,2026-09-01
    finished,2026-12-31
    final,reply,Bo,G2,transfer,roof
    final,reply,Cy,G4,split,general,20
    final,transferred,G2,100,roof

    """

// Four rows of open books, in which all of Cy's 450 is unused.
pub const one_unused_gift = """
    purpose,kitchen,canceled
    purpose,general,fund
    wording,card,kitchen,ask
    gift,G1,Cy,450,card,2026-03-01

    """
