{
  "deps/extra/data_table/data_table.Say.table_search: Search": "بحث",
  "deps/extra/data_table/data_table.Say.table_filter: Filter by {column}": "تصفية حسب {column}",
  "deps/extra/data_table/data_table.Say.table_filter_in_use: Filter by {column} ({count, number})": "تصفية حسب {column} ({count, number})",
  "deps/extra/data_table/data_table.Say.table_yes: Yes": "نعم",
  "deps/extra/data_table/data_table.Say.table_no: No": "لا",
  "deps/extra/data_table/data_table.Say.table_number: {n, number}": "{n, number}",
  "deps/extra/data_table/data_table.Say.table_reset: Reset": "إعادة ضبط",
  "deps/extra/data_table/data_table.Say.table_columns: Columns": "الأعمدة",
  "deps/extra/data_table/data_table.Say.table_resize: Resize {column}": "تغيير عرض {column}",
  "deps/extra/data_table/data_table.Say.table_sort: Sort by": "ترتيب حسب",
  "deps/extra/data_table/data_table.Say.table_unsorted: Default order": "الترتيب المعتاد",
  "deps/extra/data_table/data_table.Say.table_ascending: {column}, ascending": "{column}، تصاعدي",
  "deps/extra/data_table/data_table.Say.table_descending: {column}, descending": "{column}، تنازلي",
  "deps/extra/data_table/data_table.Say.table_sort_rank: {column}, sort {rank, number}": "{column}، الترتيب {rank, number}",
  "deps/extra/data_table/data_table.Say.table_blank: (blank)": "(فارغ)",
  "deps/extra/data_table/data_table.Say.table_loading: Loading…": "جارٍ التحميل…",
  "deps/extra/data_table/data_table.Say.table_no_rows: Nothing here yet": "لا شيء هنا بعد",
  "deps/extra/data_table/data_table.Say.table_no_matches: No results": "لا نتائج",
  "deps/extra/data_table/data_table.Say.table_no_matches_hint: Try other words, or fewer filters.": "جرّب كلمات أخرى أو تصفية أقل.",
  "deps/extra/data_table/data_table.Say.table_clear_filters: Clear filters": "إلغاء التصفية",
  "deps/extra/data_table/data_table.Say.table_select_row: Select {row}": "تحديد {row}",
  "deps/extra/data_table/data_table.Say.table_select_page: Select all rows shown": "تحديد كل الصفوف الظاهرة",
  "deps/extra/data_table/data_table.Say.table_select_all: Select all {total, number}": "تحديد الكل ({total, number})",
  "deps/extra/data_table/data_table.Say.table_selected: {count, number} of {total, number} selected": "المحدد {count, number} من {total, number}",
  "deps/extra/data_table/data_table.Say.table_clear_selection: Clear selection": "إلغاء التحديد",
  "deps/extra/data_table/data_table.Say.table_showing: {first, number}–{last, number} of {total, number}": "{first, number}–{last, number} من {total, number}",
  "deps/extra/data_table/data_table.Say.table_page_size: Rows per page": "صفوف الصفحة",
  "deps/extra/data_table/pagination.Say.pagination_pages: Pages": "الصفحات",
  "deps/extra/data_table/pagination.Say.pagination_page: Page {page, number}": "صفحة {page, number}",
  "deps/extra/data_table/pagination.Say.pagination_number: {page, number}": "{page, number}",
  "deps/extra/data_table/pagination.Say.pagination_previous: Previous page": "الصفحة السابقة",
  "deps/extra/data_table/pagination.Say.pagination_next: Next page": "الصفحة التالية",
  "site/src/accounts_table.Say.owes: Owes {amount}": "عليها {amount}",
  "site/src/accounts_table.Say.hand_back: Hand back {amount}": "يُردّ لها {amount}",
  "site/src/accounts_table.Say.covering: Covering {amount}": "تغطي {amount}",
  "site/src/accounts_table.Say.offers: Offers {amount}": "تعرض {amount}",
  "site/src/accounts_table.Say.clear_offer: Clear the offer from {apartment}": "إلغاء عرض {apartment}",
  "site/src/accounts_table.Say.receive_from: Receive from {apartment}": "استلام من {apartment}",
  "site/src/money_forms.Say.receive_from: Money from {apartment}": "مبلغ من {apartment}",
  "site/src/accounts_table.Say.repay: Repay {apartment}": "ردّ إلى {apartment}",
  "site/src/building_screen.Say.count: {n, plural, =0 {No apartments yet} one {# apartment} other {# apartments}}": "{n, plural, =0 {لا شقق بعد} one {شقة واحدة} two {شقتان} few {# شقق} many {# شقة} other {# شقة}}",
  "site/src/building_screen.Say.editing: Edit {name}": "تعديل {name}",
  "site/src/entries_table.Say.recorded_by: by {name}": "سجّله {name}",
  "site/src/entries_table.Say.void: Void {amount} for {apartment}": "إلغاء قيد {amount} عن {apartment}",
  "site/src/funding.Say.received_of: {received} received of {price}": "وصل {received} من {price}",
  "site/src/funding.Say.offered: {amount} more offered": "ومعروض {amount}",
  "site/src/funding.Say.pay_by: Pay by {day}": "الدفع حتى {day}",
  "site/src/funding.Say.was_due: Was due {day}": "كان الموعد {day}",
  "site/src/funding.Say.repaying: Neighbors covered {extra} for others. Late payments have made up {late} of it.": "غطّى الجيران {extra} عن غيرهم، وعوّضت الدفعات المتأخرة {late} منها.",
  "site/src/home_screen.Say.needed: The building still needs {amount}.": "ما زالت العمارة تحتاج {amount}",
  "site/src/home_screen.Say.you_owe: You owe {amount}": "عليك {amount}",
  "site/src/home_screen.Say.coming_back: {amount} is coming back to you": "سيعود إليك {amount}",
  "site/src/money_forms.Say.hand_back_to: Repayment to {apartment}": "ردّ مبلغ إلى {apartment}",
  "site/src/money_forms.Say.includes_extra: {amount} of this is extra, which comes back as latecomers pay.": "منه {amount} زيادة، تعود عندما يدفع المتأخرون.",
  "site/src/void_form.Say.for_apartment: Void {amount} for {apartment}?": "إلغاء قيد {amount} عن {apartment}؟",
  "site/src/own_account.Say.you_covered: You covered {amount} for your neighbors": "غطّيت {amount} عن جيرانك",
  "site/src/own_account.Say.you_offered: You've offered {amount} extra": "عرضت زيادة قدرها {amount}",
  "site/src/own_account.Say.up_to: Up to {amount}, on top of your share.": "حتى {amount} فوق حصتك.",
  "site/src/people_screen.Say.says: Says: “{words}”": "رسالته: «{words}»",
  "site/src/people_screen.Say.let_in: Let {name} in": "قبول {name}",
  "site/src/people_screen.Say.more: More for {name}": "خيارات {name}",
  "site/src/people_screen.Say.promote: Make {name} a treasurer?": "تعيين {name} أمينًا للصندوق؟",
  "site/src/reminder.Say.greeting: Hello from {building}. A friendly reminder of what's left to pay for {apartment}:": "تحية من {building}. تذكير ودّي بالمتبقي على {apartment}:",
  "site/src/reminder.Say.remind: Remind {apartment}": "تذكير {apartment}",
  "site/src/repair_actions.Say.refunds: You'll owe residents the {amount} that you've received and not handed back. This can't be undone.": "سيكون عليك أن تردّ للسكان {amount} استلمتها ولم تردّها. لا يمكن التراجع عن ذلك.",
  "site/src/repair_books.Say.unpaid: {n, plural, =0 {No apartment owes anything.} one {# apartment hasn't paid in full.} other {# apartments haven't paid in full.}}": "{n, plural, =0 {لا متأخرات على أي شقة.} one {شقة واحدة لم تكمل الدفع.} two {شقتان لم تكملا الدفع.} few {# شقق لم تكمل الدفع.} many {# شقة لم تكمل الدفع.} other {# شقة لم تكمل الدفع.}}",
  "site/src/repair_books.Say.odd_pounds: Rounding leaves {amount} of late money with you, until the next payment.": "يبقى معك {amount} من الدفعات المتأخرة بسبب التقريب، حتى الدفعة التالية.",
  "site/src/waiting.Say.asked: The treasurer has your message: “{words}”. This page opens when they let you in.": "وصلت رسالتك إلى أمين الصندوق: «{words}». ستُفتح هذه الصفحة عندما يقبلك.",
  "site/src/wording.Say.apartment: Apartment {number}": "شقة {number}",
  "site/src/wording.Say.floor: {level, plural, =0 {Ground floor} other {Floor #}}": "{level, plural, =0 {الدور الأرضي} other {الدور #}}",
  "document: Our Tower": "عمارتنا",
  "text: This isn't valid.": "هذه القيمة غير صالحة.",
  "text: Enter a whole number.": "أدخل عددًا صحيحًا.",
  "text: Enter a date.": "أدخل تاريخًا.",
  "text: Choose one of the options.": "اختر أحد الخيارات.",
  "text: Part of this form may not have loaded. Continue anyway?": "ربما لم يُحمَّل جزء من هذا النموذج. هل تتابع؟",
  "text: This form hasn't finished loading. Please try again.": "لم يكتمل تحميل النموذج. حاول مرة أخرى.",
  "text: Keep mine": "أبقِ تعديلي",
  "text: Use theirs": "استخدم تعديلهم",
  "text: This changed while you were editing.": "تغيّر هذا أثناء تعديلك.",
  "text: This page changed before you could answer “{text}”": "تغيّرت الصفحة قبل أن تجيب عن «{text}»",
  "text: Signing out. Please keep this page open while your changes are sent.": "جارٍ تسجيل الخروج. أبقِ الصفحة مفتوحة حتى تُرسل تغييراتك.",
  "text: You're signed out on this device. Waiting for the server.": "سُجّل خروجك على هذا الجهاز. في انتظار الخادم.",
  "text: There's nothing at this address.": "لا شيء في هذا العنوان.",
  "text: That wasn't saved, because the server can't be reached. Please try again.": "لم يُحفظ ذلك لتعذّر الوصول إلى الخادم. حاول مرة أخرى.",
  "text: Something wasn't saved, because you were being signed in or out. Please try again.": "لم يُحفظ شيء ما أثناء تسجيل دخولك أو خروجك. حاول مرة أخرى.",
  "text: {reason} An earlier try may have been saved, so please check.": "{reason} ربما حُفظت محاولة سابقة، فتحقق من ذلك.",
  "text: Part of it may have been done, so please check.": "ربما تم جزء منه، فتحقق من ذلك.",
  "text: That wasn't saved, because this has changed since you opened it. Please check it and try again.": "لم يُحفظ ذلك لأنه تغيّر منذ فتحته. راجعه وحاول مرة أخرى.",
  "text: A change wasn't kept, because its item has been closed, replaced or removed.": "لم يُحفظ تغيير لأن عنصره أُغلق أو استُبدل أو حُذف.",
  "text: Waiting for the server. Please keep this page open.": "في انتظار الخادم. أبقِ هذه الصفحة مفتوحة.",
  "text: This page couldn't be brought up to date. It will keep trying.": "تعذّر تحديث الصفحة، وستستمر المحاولة.",
  "text: It will keep trying.": "ستستمر المحاولة.",
  "text: That was saved, but this page couldn't be brought up to date. {reason}": "تم الحفظ، لكن تعذّر تحديث الصفحة. {reason}",
  "text: A change made by the previous account may or may not have been saved.": "ربما حُفظ تغيير أجراه الحساب السابق، وربما لا.",
  "text: Your last change may not have been saved before you left. Please check.": "ربما لم يُحفظ آخر تغيير قبل مغادرتك. تحقق من ذلك.",
  "text: Your last change wasn't saved before you left.": "لم يُحفظ آخر تغيير قبل مغادرتك.",
  "text: There have been too many tries. Please wait a while, and try again.": "المحاولات كثيرة. انتظر قليلًا ثم حاول مرة أخرى.",
  "text: Your earlier try was saved, so this one wasn't sent. Please check.": "حُفظت محاولتك السابقة، فلم تُرسل هذه. تحقق من ذلك.",
  "text: Your earlier try may have been saved, so this one wasn't sent. Please check, and try again if you still need to.": "ربما حُفظت محاولتك السابقة، فلم تُرسل هذه. تحقق ثم أعد المحاولة إن لزم.",
  "text: That didn't get through, and wasn't saved. Please try again.": "لم يصل ذلك ولم يُحفظ. حاول مرة أخرى.",
  "text: This page is out of date. Please reload it.": "هذه الصفحة قديمة. أعد تحميلها.",
  "text: That was saved, but this page is out of date. Please reload it.": "تم الحفظ، لكن الصفحة قديمة. أعد تحميلها.",
  "text: That was saved, but the server's reply was lost. Please reload the page.": "تم الحفظ، لكن ردّ الخادم ضاع. أعد تحميل الصفحة.",
  "text: The server isn't answering, so your change may not have been saved. This page will keep checking.": "الخادم لا يردّ، فربما لم يُحفظ تغييرك. ستواصل الصفحة التحقق.",
  "text: The change that this page was checking on was saved after all.": "تبيّن أن التغيير الذي كانت الصفحة تتحقق منه قد حُفظ.",
  "text: That was the same as your earlier try, so it's been saved only once.": "هذه مثل محاولتك السابقة، فحُفظت مرة واحدة فقط.",
  "text: The server refused to sign you out, so you may still be signed in.": "رفض الخادم تسجيل خروجك، فربما ما زلت مسجّلًا.",
  "text: The server didn't answer. Please try again.": "لم يردّ الخادم. حاول مرة أخرى.",
  "text: You're signed in now. Please try again.": "سُجّل دخولك الآن. حاول مرة أخرى.",
  "text: Done": "تم",
  "text: Enter the year in full.": "أدخل السنة كاملة.",
  "text: Dismiss": "إغلاق",
  "text: This page has changed, and your text may not have been saved. You had typed: “{text}”": "تغيّرت الصفحة، وربما لم يُحفظ نصك. كنت قد كتبت: «{text}»",
  "text: This page changed as it loaded, so nothing was done. Please try again.": "تغيّرت الصفحة أثناء تحميلها، فلم يُنفَّذ شيء. حاول مرة أخرى.",
  "text: Some of what you typed was missed while the form was busy. Please check the form before you send it.": "ضاع بعض ما كتبته أثناء انشغال النموذج. راجعه قبل الإرسال.",
  "text: The form was busy, so it didn't take what you typed: “{text}”": "كان النموذج مشغولًا فلم يأخذ ما كتبته: «{text}»",
  "text: The form was busy, so your last press didn't count.": "كان النموذج مشغولًا فلم تُحتسب ضغطتك الأخيرة.",
  "text: That could be two numbers. Write {whole} or {decimal}.": "قد يُقرأ هذا بطريقتين. اكتب {whole} أو {decimal}.",
  "text: You typed {typed}, which this field would take for {value}.": "كتبت {typed}، وسيقرؤه هذا الحقل {value}.",
  "text: This is required.": "هذا الحقل مطلوب.",
  "text: This changed to “{text}” while you were editing.": "تغيّر هذا إلى «{text}» أثناء تعديلك.",
  "text: Some changes haven't been saved. Sign out anyway?": "بعض التغييرات لم تُحفظ. هل تسجّل الخروج؟",
  "text: That changed just as you pressed it, so nothing was done. Please check it and press again.": "تغيّر هذا لحظة ضغطك، فلم يُنفَّذ شيء. راجعه واضغط مرة أخرى.",
  "text: Please sign in.": "سجّل الدخول من فضلك.",
  "text: The server refused that.": "رفض الخادم ذلك.",
  "text: Something went wrong.": "حدث خطأ.",
  "text: The server can't be reached. Please try again.": "تعذّر الوصول إلى الخادم. حاول مرة أخرى.",
  "text: This may or may not have been saved. Please check.": "ربما حُفظ هذا وربما لا. تحقق من ذلك.",
  "text: This page did not load fully.": "لم يكتمل تحميل الصفحة.",
  "text: Reload": "إعادة التحميل",
  "text: (what you haven't saved will be lost)": "(سيضيع ما لم تحفظه)",
  "text: What you had typed here has been put back.": "أُعيد ما كنت قد كتبته هنا.",
  "text: Keep this to 1,000 characters.": "لا تزد على 1,000 حرف.",
  "text: Enter a whole number of pounds, from 1 to 50,000,000.": "أدخل مبلغًا بالجنيه دون قروش، من 1 إلى 50,000,000.",
  "text: Enter a floor from 0 (the ground floor) to 60.": "أدخل دورًا من 0 (الأرضي) إلى 60.",
  "text: Enter a name of up to 100 characters.": "أدخل اسمًا لا يزيد على 100 حرف.",
  "text: Enter a number of up to 8 characters.": "أدخل رقمًا لا يزيد على 8 خانات.",
  "text: Keep this to 25 characters.": "لا تزد على 25 حرفًا.",
  "text: Keep this to 100 characters.": "لا تزد على 100 حرف.",
  "text: Say why, in up to 200 characters.": "اذكر السبب فيما لا يزيد على 200 حرف.",
  "text: Enter from 1 to 20 apartments.": "أدخل من 1 إلى 20 شقة.",
  "text: Saved.": "تم الحفظ.",
  "text: Name": "الاسم",
  "text: Change name": "تغيير الاسم",
  "text: Name and password": "الاسم وكلمة المرور",
  "text: Current password": "كلمة المرور الحالية",
  "text: New password": "كلمة المرور الجديدة",
  "text: Change password": "تغيير كلمة المرور",
  "text: Your password has been changed.": "تم تغيير كلمة المرور.",
  "text: Settled": "خالصة",
  "text: Unpaid": "المتأخرات",
  "text: To hand back": "مطلوب ردّه",
  "text: Covering others": "تغطي غيرها",
  "text: Apartment": "الشقة",
  "text: Share": "الحصة",
  "text: Paid": "المدفوع",
  "text: Status": "الحالة",
  "text: Record": "تسجيل",
  "text: Apartments": "الشقق",
  "text: Repay": "ردّ",
  "text: Receive": "استلام",
  "text: Add one apartment": "إضافة شقة",
  "text: Save": "حفظ",
  "text: Add floors": "إضافة أدوار",
  "text: Lowest floor": "أدنى دور",
  "text: Highest floor": "أعلى دور",
  "text: Apartments on each floor": "عدد الشقق في الدور",
  "text: The ground floor is 0. Its apartments are numbered G1, G2, and the next floor's 101, 102.": "الدور الأرضي هو 0، وتُرقَّم شققه G1 وG2، وشقق الدور التالي 101 و102.",
  "text: Add apartments": "إضافة الشقق",
  "text: Remove apartment": "حذف الشقة",
  "text: Number": "الرقم",
  "text: Floor (0 is the ground)": "الدور (0 للأرضي)",
  "text: Owner's name": "اسم المالك",
  "text: Owner's phone": "هاتف المالك",
  "text: The owner lives abroad": "المالك مقيم بالخارج",
  "text: Leave this apartment out of new repairs": "استبعاد هذه الشقة من الإصلاحات الجديدة",
  "text: Remove this apartment?": "حذف هذه الشقة؟",
  "text: Remove": "حذف",
  "text: Go to the repairs": "الذهاب إلى الإصلاحات",
  "text: Left out": "مستبعدة",
  "text: What residents see": "ما يراه السكان",
  "text: Building's name": "اسم العمارة",
  "text: How to pay": "طريقة الدفع",
  "text: Such as your InstaPay address, or when to bring cash.": "مثل عنوانك على إنستاباي، أو مواعيد تسليم النقدية.",
  "text: Save details": "حفظ البيانات",
  "text: Floor": "الدور",
  "text: Owner": "المالك",
  "text: Phone": "الهاتف",
  "text: Edit": "تعديل",
  "text: Building": "العمارة",
  "text: Start with the floors": "ابدأ بالأدوار",
  "text: Say how many floors and apartments there are. You can change each one later.": "حدّد عدد الأدوار والشقق. يمكنك تعديل كل شقة لاحقًا.",
  "text: Money recorded": "المبالغ المسجلة",
  "text: No money has been recorded yet.": "لم يُسجَّل أي مبلغ بعد.",
  "text: Void": "إلغاء القيد",
  "text: Repair": "الإصلاح",
  "text: Recorded": "تاريخ التسجيل",
  "text: Entry": "القيد",
  "text: Amount": "المبلغ",
  "text: Paid in": "دفعة",
  "text: Handed back": "مبلغ مردود",
  "text: Received": "المستلَم",
  "text: Shares paid": "الحصص المدفوعة",
  "text: Covered by neighbors": "غطّاه الجيران",
  "text: Offered, not yet paid": "معروض ولم يُدفع",
  "text: Handed back so far": "ما رُدّ حتى الآن",
  "text: still needed": "ما زالت مطلوبة",
  "text: Fully funded": "اكتمل المبلغ",
  "text: Paid for and fixed": "تم الدفع والإصلاح",
  "text: This repair is off": "أُلغي الإصلاح",
  "text: Collecting": "جارٍ التحصيل",
  "text: Funded": "اكتمل المبلغ",
  "text: Fixed": "تم الإصلاح",
  "text: Canceled": "ملغى",
  "text: No repairs yet": "لا إصلاحات بعد",
  "text: Set up the apartments, and then enter a repair and its price.": "أضف الشقق، ثم أدخل الإصلاح وتكلفته.",
  "text: Set up the building": "إعداد العمارة",
  "text: When the treasurer enters one, your share will be here.": "عندما يُدخل أمين الصندوق إصلاحًا ستجد حصتك هنا.",
  "text: You're settled": "حسابك خالص",
  "text: Repairs": "الإصلاحات",
  "text: Nothing is waiting for money.": "لا يوجد إصلاح ينتظر التمويل.",
  "text: New repair": "إصلاح جديد",
  "text: Earlier repairs": "إصلاحات سابقة",
  "text: Cancel": "تراجع",
  "text: Our Tower": "عمارتنا",
  "text: Sign in again": "سجّل الدخول من جديد",
  "text: Offered extra": "الزيادة المعروضة",
  "text: Due now": "المستحق الآن",
  "text: Recorded.": "تم التسجيل.",
  "text: Amount in pounds": "المبلغ بالجنيه",
  "text: Paid by": "وسيلة الدفع",
  "text: Note (optional)": "ملاحظة (اختياري)",
  "text: The apartment's residents see this too.": "يراها سكان الشقة أيضًا.",
  "text: Record it": "سجّل المبلغ",
  "text: It stops counting, but stays on the record with your reason, which the apartment sees too.": "لن يُحتسب، لكنه يبقى في السجل مع السبب، وتراه الشقة أيضًا.",
  "text: What was wrong?": "ما الخطأ؟",
  "text: Void it": "ألغِ القيد",
  "text: Your account": "حسابك",
  "text: Your share": "حصتك",
  "text: You've paid": "دفعت",
  "text: Left to pay": "المتبقي عليك",
  "text: Your neighbors covered your share so that the work could start. What you pay now goes back to them.": "غطّى جيرانك حصتك حتى يبدأ العمل. ما تدفعه الآن يعود إليهم.",
  "text: It counts toward the repair once the treasurer has received it.": "تُحتسب في الإصلاح عندما يستلمها أمين الصندوق.",
  "text: Change offer": "تعديل العرض",
  "text: Take it back": "سحب العرض",
  "text: Your share and your neighbors' offers already cover what's needed.": "حصتك وعروض جيرانك تغطي المطلوب بالفعل.",
  "text: Help get the work started": "ساعد في بدء العمل",
  "text: Offer extra to cover neighbors who are away or late. It comes back to you as they pay, though nobody can promise that they will.": "اعرض زيادة لتغطية الجيران المسافرين أو المتأخرين. تعود إليك كلما دفعوا، وإن كان لا أحد يضمن أنهم سيدفعون.",
  "text: Extra, in pounds": "الزيادة بالجنيه",
  "text: Offer extra": "اعرض الزيادة",
  "text: Back with you": "عاد إليك",
  "text: Ready to collect": "جاهز للاستلام",
  "text: Waiting on latecomers": "في انتظار المتأخرين",
  "text: It starts coming back once the repair is fully funded.": "تبدأ في العودة إليك بعد اكتمال المبلغ.",
  "text: You've had all of it back. Thank you for covering.": "عادت إليك كلها. شكرًا على وقفتك.",
  "text: Each late payment is shared among those who covered, in proportion to their extra.": "تُوزَّع كل دفعة متأخرة على من غطّوا، بنسبة زيادة كل منهم.",
  "text: The repair was canceled, so all that you paid comes back to you.": "أُلغي الإصلاح، فيعود إليك كل ما دفعته.",
  "text: Abroad": "بالخارج",
  "text: Their apartments": "الشقق",
  "text: Invite someone": "دعوة شخص",
  "text: Their name": "الاسم",
  "text: Their email": "البريد الإلكتروني",
  "text: Their role": "الصفة",
  "text: Resident": "ساكن",
  "text: Treasurer": "أمين الصندوق",
  "text: Send invitation": "إرسال الدعوة",
  "text: They'll see each apartment's whole account, including what was paid before they came.": "سيرى حساب كل شقة كاملًا، بما فيه ما دُفع قبل انضمامه.",
  "text: Choose apartments": "اختيار الشقق",
  "text: Make treasurer": "تعيينه أمينًا للصندوق",
  "text: Remove as treasurer": "إعفاؤه من أمانة الصندوق",
  "text: Enable account": "تفعيل الحساب",
  "text: Disable account": "إيقاف الحساب",
  "text: Withdraw invitation": "سحب الدعوة",
  "text: People": "السكان",
  "text: Send your neighbors this site's address. They see nothing until you give them an apartment.": "أرسل عنوان هذا الموقع إلى جيرانك. لن يروا شيئًا حتى تحدد شققهم.",
  "text: Waiting to be let in": "في انتظار القبول",
  "text: They'll see every account and record money, and could remove you as treasurer.": "سيرى كل الحسابات ويسجّل المبالغ، ويمكنه إعفاؤك من أمانة الصندوق.",
  "text: Hand them the books": "سلّمه الدفاتر",
  "text: Invited": "مدعو",
  "text: Disabled": "موقوف",
  "text: Let in": "قبول",
  "text: Remind": "تذكير",
  "text: Open in WhatsApp": "فتح في واتساب",
  "text: Copy the message": "نسخ الرسالة",
  "text: The reminder is copied.": "تم نسخ التذكير.",
  "text: Your browser wouldn't copy it.": "رفض المتصفح النسخ.",
  "text: Mark as fixed": "تم الإصلاح",
  "text: Manage": "إدارة",
  "text: Edit repair": "تعديل الإصلاح",
  "text: It isn't fixed yet": "لم يتم الإصلاح بعد",
  "text: Cancel repair": "إلغاء الإصلاح",
  "text: Delete repair": "حذف الإصلاح",
  "text: Cancel this repair?": "إلغاء هذا الإصلاح؟",
  "text: Yes, cancel it": "نعم، ألغِه",
  "text: Keep it": "أبقِه",
  "text: Delete this repair?": "حذف هذا الإصلاح؟",
  "text: Delete": "حذف",
  "text: The treasurer's books": "دفاتر أمين الصندوق",
  "text: Residents can't see this.": "لا يرى السكان هذا.",
  "text: What needs fixing?": "ما المطلوب إصلاحه؟",
  "text: Kind of work": "نوع العمل",
  "text: Price in pounds": "التكلفة بالجنيه",
  "text: Money has come in, so the shares can't be edited. If the cost has changed, revise the price instead.": "وصلت دفعات، فلا يمكن تعديل الحصص. إن تغيّرت التكلفة فاستخدم «مراجعة التكلفة» بدلًا من ذلك.",
  "text: Pay by (optional)": "آخر موعد للدفع (اختياري)",
  "text: Details for the residents (optional)": "تفاصيل للسكان (اختياري)",
  "text: Residents see it, and their share, as soon as you save.": "يراه السكان ويرون حصصهم بمجرد الحفظ.",
  "text: Divide it and save": "قسّم واحفظ",
  "text: There's nobody to share this yet. Add the apartments first.": "لا توجد شقق تتقاسم هذا بعد. أضف الشقق أولًا.",
  "text: Each apartment's share, in pounds.": "حصة كل شقة بالجنيه.",
  "text: A window lights up when its share is paid. Only you see that.": "تضيء النافذة عندما تُدفع حصتها، ولا يرى ذلك غيرك.",
  "text: The lit window is yours.": "النافذة المضيئة نافذتك.",
  "text: Forgot your password?": "نسيت كلمة المرور؟",
  "text: Email": "البريد الإلكتروني",
  "text: Send a link": "أرسل رابطًا",
  "text: If that address has an account, a link is on its way. We send at most one every ten minutes. If your invitation has expired, ask to be invited again.": "إن كان لهذا العنوان حساب فالرابط في الطريق. نرسل رابطًا واحدًا كل عشر دقائق على الأكثر. إن انتهت دعوتك فاطلب دعوة جديدة.",
  "text: Back": "رجوع",
  "text: Choose a password": "اختر كلمة مرور",
  "text: Your password has been set.": "تم تعيين كلمة المرور.",
  "text: Sign in with it": "سجّل الدخول بها",
  "text: Password": "كلمة المرور",
  "text: Set password": "تعيين كلمة المرور",
  "text: Get a new link": "اطلب رابطًا جديدًا",
  "text: My account": "حسابي",
  "text: Sign out": "تسجيل الخروج",
  "text: Your menu": "قائمتك",
  "text: Welcome": "أهلًا وسهلًا",
  "text: Sign in": "تسجيل الدخول",
  "text: Create an account": "إنشاء حساب",
  "text: Your session has ended.": "انتهت جلستك.",
  "text: Continue as a visitor": "المتابعة كزائر",
  "text: Your account may have been created. If you can't sign in, try again.": "ربما أُنشئ حسابك. إن تعذّر الدخول فحاول مرة أخرى.",
  "text: We've emailed you a code.": "أرسلنا رمزًا إلى بريدك.",
  "text: Code": "الرمز",
  "text: Join": "انضم",
  "text: By repair": "حسب الإصلاح",
  "text: You owe": "عليك",
  "text: Only your household and the treasurer see this.": "لا يرى هذا إلا أهل شقتك وأمين الصندوق.",
  "text: Receipts": "الإيصالات",
  "text: Still to come back": "سيعود إليك",
  "text: What each apartment pays, by floor": "ما تدفعه كل شقة، حسب الدور",
  "text: G": "أرضي",
  "text: Only a treasurer sees this screen.": "لا يرى هذه الصفحة إلا أمين الصندوق.",
  "text: Apartments that owe": "شقق عليها متأخرات",
  "text: Unpaid shares": "حصص غير مدفوعة",
  "text: To collect": "مطلوب تحصيله",
  "text: Overdue": "فات موعده",
  "text: Total": "الإجمالي",
  "text: Everyone has paid.": "دفع الجميع.",
  "text: Almost in": "بقيت خطوة",
  "text: Only neighbors can see the building's repairs. Tell the treasurer which apartment is yours.": "لا يرى إصلاحات العمارة إلا الجيران. أخبر أمين الصندوق برقم شقتك.",
  "text: Your apartment": "شقتك",
  "text: Tell the treasurer": "أخبر أمين الصندوق",
  "text: Get the elevator moving again": "ليعمل الأسانسير من جديد",
  "text: Share the building's urgent repairs by floor. Neighbors who cover a missing share are repaid as the late money arrives.": "تقاسموا إصلاحات العمارة العاجلة حسب الدور. ومن يغطي حصة غائبة يستردها كلما وصلت الدفعات المتأخرة.",
  "text: Cash": "نقدًا",
  "text: InstaPay": "إنستاباي",
  "text: Mobile wallet": "محفظة إلكترونية",
  "text: Bank transfer": "تحويل بنكي",
  "text: Elevator": "الأسانسير",
  "text: Water": "المياه",
  "text: Electricity": "الكهرباء",
  "text: Stairs, roof or walls": "السلم أو السطح أو الحوائط",
  "text: Other": "أخرى",
  "text: Higher floors pay more: one part on the ground floor, two on the first, and so on up.": "الأدوار الأعلى تدفع أكثر: سهم للأرضي، وسهمان للأول، وهكذا صعودًا.",
  "text: Every apartment pays the same, to the nearest pound.": "تدفع كل الشقق بالتساوي، لأقرب جنيه.",
  "text: No matches": "لا نتائج",
  "text: Editing": "قيد التعديل",
  "text: Removed": "حُذف",
  "text: Added": "أُضيف",
  "text: Suggestions": "اقتراحات",
  "text: OK": "حسنًا",
  "text: Notifications": "الإشعارات",
  "text: This browser is too old for this page, so parts of it may not work.": "هذا المتصفح قديم، وقد لا تعمل أجزاء من الصفحة.",
  "text: A building can have up to 500 apartments.": "الحد الأقصى للعمارة 500 شقة.",
  "text: A password has to be 1 to 4,096 bytes.": "يجب أن تكون كلمة المرور من 1 إلى 4,096 بايت.",
  "text: A repair can only be marked as fixed once it's fully funded.": "لا يُسجَّل الإصلاح كمنتهٍ إلا بعد اكتمال المبلغ.",
  "text: A repair that has been fixed can't be canceled.": "لا يمكن إلغاء إصلاح قد تم.",
  "text: A service that this site needs isn't available. Please try again.": "خدمة يحتاجها الموقع غير متاحة. حاول مرة أخرى.",
  "text: Money has been recorded for this apartment, so it has to stay. You can leave it out of new repairs instead.": "سُجّلت مبالغ لهذه الشقة فلا يمكن حذفها. يمكنك استبعادها من الإصلاحات الجديدة.",
  "text: Money has been recorded for this repair, so it has to stay. You can cancel it instead.": "سُجّلت مبالغ لهذا الإصلاح فلا يمكن حذفه. يمكنك إلغاؤه.",
  "text: Neighbors have already been repaid from this money. Void those repayments first.": "رُدّت مبالغ للجيران من هذا المال. ألغِ قيود الردّ أولًا.",
  "text: Only EGP {most} more is needed beyond your share and your neighbors' offers.": "المطلوب {most} جنيه فقط فوق حصتك وعروض جيرانك.",
  "text: Sign in again first.": "سجّل الدخول من جديد أولًا.",
  "text: Someone has this apartment. Take it off their account on the People screen first.": "هذه الشقة مرتبطة بشخص. أزلها من حسابه في صفحة السكان أولًا.",
  "text: That account has been disabled.": "هذا الحساب موقوف.",
  "text: That account needs a code to sign in, and this page can't take one.": "يحتاج هذا الحساب رمزًا للدخول، وهذه الصفحة لا تقبله.",
  "text: That apartment has been removed.": "حُذفت هذه الشقة.",
  "text: That apartment has no share in this repair.": "ليس لهذه الشقة حصة في هذا الإصلاح.",
  "text: That code is wrong or has expired.": "الرمز خاطئ أو انتهت صلاحيته.",
  "text: That date has already passed.": "هذا التاريخ قد مضى.",
  "text: That didn't go through, because this has changed since you saw it. Please check it and try again.": "لم يتم ذلك لأنه تغيّر منذ رأيته. راجعه وحاول مرة أخرى.",
  "text: That email address already has an account. If it's yours, sign in.": "لهذا البريد حساب بالفعل. إن كان لك فسجّل الدخول.",
  "text: That entry has already been voided.": "أُلغي هذا القيد من قبل.",
  "text: That isn't a valid email address.": "البريد الإلكتروني غير صالح.",
  "text: That isn't a valid name or email address.": "الاسم أو البريد الإلكتروني غير صالح.",
  "text: That isn't your apartment.": "هذه ليست شقتك.",
  "text: That isn't your current password.": "هذه ليست كلمة مرورك الحالية.",
  "text: That isn't your password.": "هذه ليست كلمة مرورك.",
  "text: That name or email address already has an account.": "لهذا الاسم أو البريد حساب بالفعل.",
  "text: That name or email address already has an account. If it's yours, sign in.": "لهذا الاسم أو البريد حساب بالفعل. إن كان لك فسجّل الدخول.",
  "text: That password is too common.": "كلمة المرور شائعة جدًا.",
  "text: That person's invitation was withdrawn.": "سُحبت دعوة هذا الشخص.",
  "text: That repair has been deleted.": "حُذف هذا الإصلاح.",
  "text: The highest floor can't be below the lowest.": "لا يمكن أن يكون أعلى دور تحت أدنى دور.",
  "text: The password can't be the name that you sign in with.": "لا يمكن أن تكون كلمة المرور هي اسم الدخول.",
  "text: The password is too long. It can be at most {count} bytes.": "كلمة المرور طويلة جدًا. حدها {count} بايت.",
  "text: The password is too long. It can have at most {count} characters.": "كلمة المرور طويلة جدًا. أقصى عدد لحروفها {count}.",
  "text: The password is too short. It needs at least {count} characters.": "كلمة المرور قصيرة جدًا. أقل عدد لحروفها {count}.",
  "text: The treasurer hasn't given you an apartment yet.": "لم يحدد أمين الصندوق شقتك بعد.",
  "text: There have been too many attempts. Try again later.": "المحاولات كثيرة. حاول لاحقًا.",
  "text: There's already an apartment {number}.": "توجد شقة برقم {number} بالفعل.",
  "text: This apartment has a share in a repair. You can leave it out of new ones instead.": "لهذه الشقة حصة في إصلاح. يمكنك استبعادها من الإصلاحات الجديدة.",
  "text: This apartment is only due EGP {most} so far.": "المستحق لهذه الشقة حتى الآن {most} جنيه فقط.",
  "text: This link has been used or has expired.": "استُخدم هذا الرابط أو انتهت صلاحيته.",
  "text: This repair is already fully funded. Thank you all the same.": "اكتمل مبلغ هذا الإصلاح بالفعل. شكرًا لك على أي حال.",
  "text: This repair was canceled.": "أُلغي هذا الإصلاح.",
  "text: This site can't send email yet.": "لا يستطيع الموقع إرسال البريد بعد.",
  "text: This site has no room to save that. Please try again later.": "لا مساحة في الموقع لحفظ ذلك. حاول لاحقًا.",
  "text: Those details don't match an account.": "هذه البيانات لا تطابق أي حساب.",
  "text: You can only offer extra for your own apartment.": "لا يمكنك عرض زيادة إلا عن شقتك.",
  "text: You don't have enough storage left for that.": "لم يبقَ لديك مساحة كافية لذلك.",
  "text: You need an invitation to join.": "تحتاج دعوة للانضمام.",
  "text: You sign in with your organization's account, so you can't add another way to sign in.": "تدخل بحساب مؤسستك، فلا يمكنك إضافة طريقة دخول أخرى.",
  "text: You've already been invited. To choose a password, open the link in your invitation. If that's lost or has expired, ask to be invited again.": "سبق أن دُعيت. لاختيار كلمة مرور افتح الرابط في دعوتك، وإن ضاع أو انتهى فاطلب دعوة جديدة.",
  "text: You've already been let in.": "سبق قبولك.",
  "text: Your account has been created. Please sign in.": "أُنشئ حسابك. سجّل الدخول من فضلك.",
  "text: You don't have permission to do that.": "ليست لديك صلاحية لذلك.",
  "text: This apartment's account has just changed. Check that this money isn't recorded already. If it isn't, close this form and open it again.": "تغيّر حساب هذه الشقة للتو. تأكد أن هذا المبلغ لم يُسجَّل من قبل. فإن لم يُسجَّل، فأغلق هذا النموذج وافتحه من جديد.",
  "site/src/funding.Say.price: Price: {amount}": "التكلفة: {amount}",
  "text: Still covered by neighbors": "ما زال يغطيه الجيران",
  "site/src/accounts_table.Say.surplus_due: Hand back {amount} surplus": "يُردّ لها فائض {amount}",
  "site/src/accounts_table.Say.return_surplus: Return surplus to {apartment}": "ردّ الفائض إلى {apartment}",
  "site/src/money_forms.Say.surplus_to: Surplus back to {apartment}": "ردّ فائض إلى {apartment}",
  "site/src/money_forms.Say.includes_surplus: {amount} of this is surplus, which is due straight back.": "منه {amount} فائض، يستحق الردّ فورًا.",
  "site/src/whole_account.Say.of_surplus: {amount} is surplus": "منه {amount} فائض",
  "text: Return surplus": "ردّ الفائض",
  "text: Surplus handed back": "فائض مردود",
  "text: Surplus": "فائض",
  "text: An apartment can pay up to EGP 50,000,000 for a repair, so at most EGP {most} more can be recorded.": "أقصى ما تدفعه الشقة لإصلاح واحد 50,000,000 جنيه، فلا يمكن تسجيل أكثر من {most} جنيه أخرى.",
  "text: This apartment has already been handed surplus from this money. Void that entry first.": "رُدّ لهذه الشقة فائض من هذا المال. ألغِ قيد الردّ أولًا.",
  "text: This apartment is only due EGP {most} of surplus.": "الفائض المستحق لهذه الشقة {most} جنيه فقط.",
  "site/src/own_account.Say.surplus: {amount} of what you paid is surplus": "{amount} مما دفعته فائض",
  "text: Surplus to collect": "فائض جاهز للاستلام",
  "text: The repair didn't need it when it came, so it's due straight back.": "لم يكن الإصلاح يحتاجه عند وصوله، فهو مستحق لك فورًا.",
  "text: This is a correction": "هذه دفعة تصحيح",
  "text: For putting back a voided payment, or replacing one that has bounced, before you void it. All of it beyond the share is extra, needed or not.": "لإعادة تسجيل دفعة أُلغي قيدها، أو لتعويض دفعة مرتجعة قبل إلغاء قيدها. كل ما فوق الحصة منها زيادة، احتاجها الإصلاح أم لا.",
  "text: Paid in, as a correction": "دفعة تصحيح",
  "text: Only a payment can be a correction, on a repair that has a voided payment or has anything spent.": "التصحيح للدفعات فقط، وفي إصلاح أُلغي فيه قيد دفعة أو صُرف عليه شيء.",
  "text: This repair was canceled, so it takes no corrections.": "أُلغي هذا الإصلاح، فلا يقبل تصحيحًا.",
  "text: Press again to find out if this was saved. It won't be recorded twice.": "اضغط مرة أخرى لتعرف إن كان قد حُفظ. لن يُسجَّل مرتين.",
  "site/src/entries_table.Say.voided: Voided by {name} on {day}: {reason}": "ألغاه {name} في {day}: {reason}",
  "text: Cash to hold": "النقد الواجب وجوده",
  "text: Cash to hold in all": "إجمالي النقد الواجب وجوده",
  "text: With the treasurer": "لدى أمين الصندوق",
  "text: Surplus to hand back": "فائض لم يُردّ بعد",
  "text: Cash box": "الخزينة",
  "text: Only EGP {most} has been spent, so no more than that can be refunded.": "المصروف {most} جنيه فقط، فلا يمكن استرداد أكثر منه.",
  "text: Only EGP {most} of the money received hasn't been spent.": "لم يبقَ من المستلَم دون صرف إلا {most} جنيه.",
  "text: Only EGP {most} of the price is left to pay. If the bill is higher, revise the price first.": "المتبقي من التكلفة {most} جنيه فقط. إن كانت الفاتورة أعلى فراجع التكلفة أولًا.",
  "text: The contractor has been paid EGP {spent}, so this can't be canceled. Record his refund, or revise the price down to what he keeps, so that everyone shares the loss.": "دُفع للمقاول {spent} جنيه، فلا يمكن الإلغاء. سجّل ما ردّه، أو راجع التكلفة وخفّضها إلى ما يحتفظ به، ليتقاسم الجميع الخسارة.",
  "text: The contractor has been paid from this money, and what's spent can't be more than what's received. Record the money that replaces it as a correction, and then void this. If he has given it back, record his refund instead.": "دُفع للمقاول من هذا المال، ولا يجوز أن يزيد المصروف على المستلَم. سجّل المبلغ الذي يحلّ محله دفعةَ تصحيح، ثم ألغِ هذا القيد. وإن كان المقاول قد ردّه، فسجّل ما ردّه بدلًا من ذلك.",
  "text: This repair was canceled, so what's spent on it has to stay at nothing.": "أُلغي هذا الإصلاح، فيجب أن يبقى المصروف عليه صفرًا.",
  "text: Without this payment, more would be refunded than was paid. Void the refund first.": "دون هذه الدفعة يزيد المستردّ على المدفوع. ألغِ قيد الاسترداد أولًا.",
  "text: Without this refund, more than the price would be spent.": "دون هذا الاسترداد يزيد المصروف على التكلفة.",
  "text: Without this refund, more would be spent than has been received.": "دون هذا الاسترداد يزيد المصروف على المستلَم.",
  "text: The contractor's receipts have just changed. Check that this money isn't recorded already. If it isn't, close this form and open it again.": "تغيّرت إيصالات المقاول للتو. تأكد أن هذا المبلغ لم يُسجَّل من قبل. فإن لم يُسجَّل، فأغلق هذا النموذج وافتحه من جديد.",
  "site/src/void_form.Say.for_contractor: Void {amount} for {contractor}?": "إلغاء قيد {amount} عن {contractor}؟",
  "site/src/contractor_panel.Say.void: Void {amount} for {contractor}": "إلغاء قيد {amount} عن {contractor}",
  "text: Payment to the contractor": "دفعة للمقاول",
  "text: Refund from the contractor": "استرداد من المقاول",
  "text: Contractor's name": "اسم المقاول",
  "text: Every resident sees this too.": "يراها كل السكان أيضًا.",
  "text: Spent": "المصروف",
  "text: Left to pay him": "المتبقي للمقاول",
  "text: It stops counting, but stays on the record with your reason, which every resident sees.": "لن يُحتسب، لكنه يبقى في السجل مع السبب، ويراه كل السكان.",
  "text: Paying the contractor": "حساب المقاول",
  "text: Pay the contractor": "ادفع للمقاول",
  "text: Record a refund": "سجّل استردادًا",
  "text: The contractor's receipts": "إيصالات المقاول",
  "text: Paid to him": "دُفع له",
  "text: Refunded": "مستردّ منه",
  "text: Contractor": "المقاول",
  "site/src/own_account.Say.deducted: {amount} of repayments was deducted from what you paid": "خُصم {amount} من المبالغ المردودة مما دفعته",
  "site/src/revise_screen.Say.deducting: Someone has been handed more than they'd now be due. So every apartment's repayments, {amount} in all, will be deducted from what it has paid, and repaying starts afresh.": "رُدّ لأحدهم أكثر مما سيستحقه. لذلك سيُخصم ما رُدّ لكل شقة، وإجماليه {amount}، مما دفعته، ويبدأ الردّ من جديد.",
  "site/src/whole_account.Say.after: after {amount} deducted": "بعد خصم {amount}",
  "text: You keep that money. When the price was revised, repaying started afresh.": "يبقى هذا المبلغ معك. بعد مراجعة التكلفة بدأ الردّ من جديد.",
  "text: Revise the price": "مراجعة التكلفة",
  "text: The price is revised.": "تمت مراجعة التكلفة.",
  "text: Price now": "التكلفة الحالية",
  "text: New price in pounds": "التكلفة الجديدة بالجنيه",
  "text: Why has it changed?": "لماذا تغيّرت؟",
  "text: Revise it": "اعتمد التكلفة الجديدة",
  "text: Needed after this": "المطلوب بعد المراجعة",
  "text: It will go back to collecting, and lose its fixed mark.": "سيعود الإصلاح إلى التحصيل، وتُزال عنه علامة «تم الإصلاح».",
  "text: The offers of extra will be cleared.": "ستُلغى عروض الزيادة.",
  "text: Nobody has paid yet, so edit the repair to change its price.": "لم يدفع أحد بعد، فعدّل الإصلاح لتغيير تكلفته.",
  "text: Reason": "السبب",
  "text: Old price": "التكلفة السابقة",
  "text: New price": "التكلفة الجديدة",
  "text: Price revisions": "مراجعات التكلفة",
  "text: That's the price already.": "هذه هي التكلفة الحالية.",
  "text: The contractor has been paid EGP {spent}, so the price can't be less. Record his refund first.": "دُفع للمقاول {spent} جنيه، فلا يمكن أن تقلّ التكلفة عنه. سجّل ما ردّه أولًا.",
  "text: This apartment's repayments were deducted from this money, so what it has paid would go below zero. Void those repayments first.": "خُصم ما رُدّ لهذه الشقة من هذا المال، فسيصير ما دفعته أقل من صفر. ألغِ قيود الردّ أولًا.",
  "text: The price has just changed. Check it before you revise it again.": "تغيّرت التكلفة للتو. اطّلع عليها قبل أن تراجعها مرة أخرى.",
  "text: Only a payment can be moved.": "لا تُنقل إلا الدفعات.",
  "text: This payment is already that apartment's. Choose another.": "هذه الدفعة مسجّلة لتلك الشقة بالفعل. اختر شقة أخرى.",
  "text: After this move, someone would have been repaid more than they're due. Void those repayments first.": "بعد هذا النقل يكون قد رُدّ لأحدهم أكثر مما يستحق. ألغِ قيود الردّ أولًا.",
  "text: The apartment that has this payment has already been handed surplus from it. Void that entry first.": "رُدّ للشقة المسجّلة لها هذه الدفعة فائض منها. ألغِ قيد الردّ أولًا.",
  "text: The apartment that has this payment had repayments deducted from it, so what it has paid would go below zero. Void those repayments first.": "خُصم من هذه الدفعة ما رُدّ للشقة المسجّلة لها، فسيصير ما دفعته أقل من صفر. ألغِ قيود الردّ أولًا.",
  "text: An apartment can pay up to EGP 50,000,000 for a repair, so the one you chose can only take EGP {most} more.": "أقصى ما تدفعه الشقة في إصلاح 50,000,000 جنيه، فلا يُسجَّل للشقة التي اخترتها أكثر من {most} جنيه أخرى.",
  "site/src/money_forms.Say.moving: Move {amount} from {apartment}": "نقل {amount} من {apartment}",
  "site/src/entries_table.Say.move: Move {amount} from {apartment}": "نقل {amount} من {apartment}",
  "site/src/entries_table.Say.moved: Moved from {from} to {to}": "نُقلت من شقة {from} إلى شقة {to}",
  "text: Moved from another apartment": "نُقلت من شقة أخرى",
  "text: Moved to another apartment": "نُقلت إلى شقة أخرى",
  "text: Void or move": "إلغاء القيد أو نقله",
  "text: Move": "نقل",
  "text: Moved.": "تم النقل.",
  "text: Move it": "انقل الدفعة",
  "text: Move it to": "تُنقل إلى",
  "text: Choose an apartment": "اختر شقة",
  "text: Its residents will see the note too:": "سيرى سكانها الملاحظة أيضًا:",
  "text: This voids the payment, and records it for the apartment that you choose, in your name. Neither apartment is told which the other is.": "يُلغى قيد الدفعة، وتُسجَّل باسمك للشقة التي تختارها. لا يظهر لأي من الشقتين رقم الأخرى."
}
