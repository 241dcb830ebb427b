{"type":"credit_note","office":"TLN1","id":"c1","invoice":"a1","reason":"Copies not made","items":[{"description":"Certified copy","price":3.19,"quantity":2}]}
{"type":"invoice","office":"TLN1","id":"a1","client":"Mari Tamm","service_date":"2027-01-05","items":[{"description":"Contract of sale","price":320.50},{"description":"Certified copy","price":3.19,"quantity":2}]}
{"type":"invoice","office":"TLN1","id":"a2","client":"Kadunud OÜ","service_date":"2027-01-06","items":[{"description":"Power of attorney","price":23}]}
{"type":"invoice","office":"TLN1","id":"a3","client":"Jüri Kask","service_date":"2027-01-06","items":[{"description":"Will","price":-32.55}]}
{"type":"invoice","office":"TLN1","id":"a4","client":"Liis Saar","service_date":"2027-01-07","items":[{"description":"Will","price":32.55}]}
{"type":"invoice","office":"TRT2","id":"a1","client":"Peeter Mägi","service_date":"2026-12-30","items":[{"description":"Mortgage","price":180}]}
{"type":"credit_note","office":"TRT2","id":"c1","invoice":"a1","reason":"Wrong tariff","items":[{"description":"Mortgage","price":200}]}
