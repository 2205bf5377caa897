# The roof and the ramp go ahead. The kitchen is canceled.
purpose,roof,9000
purpose,ramp,1500
purpose,kitchen,canceled
purpose,general,fund

wording,leaflet,roof;ramp;kitchen,ask
wording,kitchen card,kitchen,ask
wording,kitchen grant,kitchen,refund
wording,supper,kitchen,transfer,general

gift,G1,Ann,6000,leaflet,2026-03-01
gift,G2,Bo,1000,kitchen card,2026-03-01
gift,G3,Cy,600,kitchen card,2026-03-01
gift,G4,Cy,200,kitchen card,2026-03-01
gift,G5,Trust,1600,kitchen grant,2026-03-01
gift,G6,Di,400,supper,2026-03-01
gift,G7,,200,kitchen card,2026-03-01

bill,roof,4500,2026-05-01
bill,kitchen,1000,2026-05-01

pledge,Ed,5000,leaflet
pledge,Bo,300,kitchen card

closed,2026-06-30

reply,Bo,,refund
reply,Cy,G3,split,ramp,400
refunded,G2,750
transferred,G3,400,ramp

gift,G8,Ann,100,leaflet,2026-08-02
bill,roof,2000,2026-09-01
