fn in_spanish(gifts: [Str]) -> Text { listed(gifts.map(gift => Words(gift, "")), :spanish) }

expect in_spanish(["pan"]) == "pan"
expect in_spanish(["pan", "café", "flores"]) == "pan, café y flores"
expect in_spanish(["sonido", "Iluminación"]) == "sonido e Iluminación"
expect in_spanish(["uvas", "higos"]) == "uvas e higos"
expect in_spanish(["agua", "hielo"]) == "agua y hielo"
