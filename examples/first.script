shipment cargo=general weight=900
at 10 amend cargo=hazardous
