{"type":"invoice","office":"TLN1","id":"a1","client":"Anu Lepp","service_date":"2027-01-09","items":[{"description":"Will","price":32.55}]}
{"type":"reversal","office":"TLN1","id":"r2","invoice":"a1","reason":"Not signed"}
