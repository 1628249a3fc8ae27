Ј>яПяSЎЩвz™4·Ргiћ—«.Юъ±°о С‘ъъvЛЋ3