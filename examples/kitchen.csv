# The roof and the ramp go ahead. The kitchen is canceled.
purpose,roof,9000
purpose,ramp,1500
purpose,kitchen,canceled
purpose,general,fund

wording,leaflet,roof;ramp;kitchen,ask
wording,kitchen card,kitchen,ask
wording,kitchen grant,kitchen,refund
wording,supper,kitchen,transfer,general

gift,G1,Ann,6000,leaflet
gift,G2,Bo,1000,kitchen card
gift,G3,Cy,600,kitchen card
gift,G4,Cy,200,kitchen card
gift,G5,Trust,1600,kitchen grant
gift,G6,Di,400,supper
gift,G7,,200,kitchen card

bill,roof,4500
bill,kitchen,1000

pledge,Ed,5000,leaflet
pledge,Bo,300,kitchen card

reply,Bo,,refund
reply,Cy,G3,split,ramp,400
refunded,G2,750
