{
  "airline": "QX",
  "special_rule": "included",
  "amendment_style": "changes",
  "services": ["DIN", "BRK"],
  "cabins": ["F", "J", "Y"],
  "specials": ["VGML", "KSML", "CHML"]
}
