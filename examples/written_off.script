# As in stuck.script, the carrier's desk never comes back. This time the office writes it off.
shipment cargo=general mode=sea destination=AU weight=900 consignee=Tan
at 3 lose 1 notice from carrier to final
at 4 crash carrier
at 20 write off carrier for night
