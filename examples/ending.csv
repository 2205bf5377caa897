# These rows follow kitchen.csv. Ed pays most of what's due, and the work ends under its cost.
gift,G9,Ed,4000,leaflet,2026-10-05
bill,roof,1000,2027-01-15
bill,ramp,1200,2027-02-20

finished,2027-03-31

reply,Ann,,refund
final,reply,Ann,G8,transfer,general
final,refunded,G1,375
