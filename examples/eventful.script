shipment cargo=general mode=sea destination=AU weight=900 consignee=Tan

# A skip notice goes missing, so the final desk has to wait for it.
at 3 lose 1 notice from carrier to final

# The final desk goes home with half of its set collected.
at 10 replace final with night

# The cargo turns out to be hazardous after the release, and hazmat crashes while declaring it.
at 20 amend cargo=hazardous
at 23 crash hazmat
at 28 restart hazmat

# Flying it instead only reopens the carrier's approval and the release.
at 45 amend mode=air
