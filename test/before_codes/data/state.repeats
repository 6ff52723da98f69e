ÆÔ;¿Àiíµµ\=Ù*–9Ÿ[ãRÉ¾è¾ö×+Õý'ótà·