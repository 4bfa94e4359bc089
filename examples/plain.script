# Nothing goes wrong. Four of the papers are never needed.
shipment cargo=general mode=sea destination=US weight=900 consignee=Tan
