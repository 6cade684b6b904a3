# Phrases for the ward. Check their accents against your own dictionary.
おはよう+ございま\す = Good morning.
ど\う しま\した+か = What's the matter?
おなか+が いた\い+です+か = Does your stomach hurt?
ねつ\+は ありま\す+か = Do you have a fever?
きょ\う+は けつあつ+を はかりま\す = I'll take your blood pressure today.
ゆっく\り い\き+を すって くださ\い = Please breathe in slowly.
ちゅうしゃ+を しま\す = I'm going to give you an injection.
この くすり+は しょくご+に の\んで くださ\い = Please take this medicine after meals.
な\にか あ\ったら、ナースコ\ール+を おして くださ\い = If you need anything, press the call button.
おだいじに = Take care.
