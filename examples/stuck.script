# The carrier's skip notice is lost, and its desk never comes back to repeat it.
shipment cargo=general mode=sea destination=AU weight=900 consignee=Tan
at 3 lose 1 notice from carrier to final
at 4 crash carrier
